// Checks the customers' orders, and finds the item that a package's goods name.
import ./currencies
import ./description { Customer }
import ./mistakes { refuse }
import ./money
import ./packing { Item }
import ./repeats { refuse_repeats }

pub type Catalog {
  pub readonly customers: List<Customer>,
  pub readonly currency: Text,
  pub readonly places: List<Text>,  // where each item is described, by its position
  // By customer id and SKU, and then by order, since several orders may have the same SKU.
  items: Map<(Text, Text), Map<Text, Frozen<Item>>>,
}
  claim is_filed_rightly(@items, @customers, @currency)

spec fn is_filed_rightly(
  items: Map<(Text, Text), Map<Text, Frozen<Item>>>,
  customers: [Customer],
  currency: Str,
) -> Bool {
  every key, orders in items {
    every number, item in orders {
      is_described(item, key.0, customers, currency) and item.sku == key.1 and item.order == number
    }
  }
}

// The item belongs to the customer with this id, and is just as that customer's order has it.
pub spec fn is_described(item: Item, id: Text, customers: [Customer], currency: Str) -> Bool {
  item.customer < customers.size
    and customers[item.customer].id == id
    and any order in customers[item.customer].orders {
      order.number == item.order and any line in order.items {
        line.sku == item.sku
          and line.description == item.description
          and line.code == item.code
          and line.origin == item.origin
          and money.is_worth(item.price, line.price, currency)
          and line.net_grams == item.net
      }
    }
}

pub spec fn is_named_by(
  item: Item,
  goods: description.Goods,
  customers: [Customer],
  currency: Str,
) -> Bool {
  is_described(item, goods.customer, customers, currency)
    and item.sku == goods.sku
    and (goods.order is none or goods.order == item.order)
}

pub spec fn quantity_of(
  goods: description.Goods,
  item: Item,
  customers: [Customer],
  currency: Str,
) -> Int {
  if is_named_by(item, goods, customers, currency) { goods.quantity } else { 0 }
}

// How many pieces in these packages are said to be this item.
pub spec fn asked_for(
  package: description.Package,
  item: Item,
  customers: [Customer],
  currency: Str,
) -> Int {
  package.count * (
    package.goods.sum(goods => quantity_of(goods, item, customers, currency))
      + package.packages.sum(inner => asked_for(inner, item, customers, currency))
  )
}

pub spec fn has_whole_prices(customer: Customer) -> Bool {
  every order in customer.orders { are_whole(order.items) }
}

spec fn are_whole(items: [description.Item]) -> Bool {
  every item in items { item.price.units % 100 == 0 }
}

pub fn Catalog.new(customers: List<Customer>, currency: Text) -> Catalog {
  claim if succeeds {
    result.customers == customers and result.currency == currency
  }

  claim if succeeds and not currencies.has_cents(currency) {
    every customer in customers { has_whole_prices(customer) }
  }

  var items = Map<(Text, Text), Map<Text, Frozen<Item>>>(), places = List<Text>()
  for at, customer in customers {
    invariant is_filed_rightly(items, customers, currency)
    invariant if not currencies.has_cents(currency) {
      every done in customers[..at] { has_whole_prices(done) }
    }

    place = "customers[{at}].orders"
    if customer.orders.is_empty() { refuse(place, "a customer needs an order") }
    refuse_repeats(customer.orders.map(order => order.number), place)

    for order_at, order in customer.orders {
      invariant if not currencies.has_cents(currency) {
        every done in customer.orders[..order_at] { are_whole(done.items) }
      }

      items_place = "{place}[{order_at}].items"
      if order.items.is_empty() { refuse(items_place, "an order needs an item") }
      refuse_repeats(order.items.map(item => item.sku), items_place)

      for item_at, item in order.items {
        invariant is_filed_rightly(items, customers, currency)
        invariant if not currencies.has_cents(currency) { are_whole(order.items[..item_at]) }

        item_place = "{items_place}[{item_at}]"
        price = money.minor_units(item.price, currency, item_place, "price")
        items.get_or_insert((customer.id, item.sku), Map())[order.number] = Frozen.of(Item {
          customer: at,
          position: places.size,
          order: order.number,
          sku: item.sku,
          description: item.description,
          code: item.code,
          origin: item.origin,
          price,
          net: item.net_grams,
        })

        places.push(item_place)
      }
    }
  }

  Catalog { customers, currency, places, items }
}

pub fn Catalog.find(self, wanted: description.Goods, place: Str) -> Frozen<Item> {
  claim if succeeds { is_named_by(result, wanted, @customers, @currency) }

  description.Goods { customer, order, sku, .. } = wanted
  items = @items.get((customer, sku)) else refuse(place, "no customer {customer} has an item {sku}")
  if order is some(number) {
    return items.get(number)
      else refuse(place, "{customer} has no order {number} with an item {sku}")
  }

  [only] =
    items.values() else refuse(place, "{customer} has {sku} in several orders, so name the order")
  only
}
