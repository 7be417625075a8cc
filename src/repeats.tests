import ./papers/sketches { Sketch }
import ./samples { example_with }
import ./verdicts { check_description, check_file }

test "a name can't be used twice" {
  expect check_file(example_with(`"birch"`, `"alder"`)) == "customers[1]: alder is listed twice"
  expect check_file(example_with("PO-1002", "PO-1001"))
    == "customers[0].orders[1]: PO-1001 is listed twice"
  expect check_file(example_with("BOWL", "MUG"))
    == "customers[0].orders[0].items[1]: MUG is listed twice"
  expect check_file(example_with("HLFU2000026", "HLFU1000013"))
    == "containers[1]: HLFU1000013 is listed twice"
}

// Some of these differ only in case or a space, or come to the same text if they're joined.
table Invoice   | seller: Str                   | number: Str {
  plain         | "Acme"                        | "1a"
  other_number  | "Acme"                        | "1A"
  other_seller  | "ACME"                        | "1a"
  spaced        | "Acme"                        | "1 a"
  run_together  | "Acme1"                       | "a"
  zero_width    | "Acme"                        | "1\u{200b}a"
  pasted_seller | "\u{61c}Ac\u{200e}me\u{200f}" | "1a"
  pasted_number | "Acme"                        | "\u{200f}1\u{61c}a\u{200e}"
}

fn Invoice.as_compared(self) -> Invoice {
  if self is :pasted_seller | :pasted_number { :plain } else { self }
}

test "invoices are refused just if both seller and number are the same, but for direction marks" (
  sketch: Sketch,
  invoices: [Invoice; 3],
) {
  var described = sketch.describe()
  for at, edit customer in described.customers {
    customer.seller.name = invoices[at].seller
    customer.invoice = invoices[at].number
  }

  var reasons = List<Text>()
  for at, later in described.customers {
    twin = invoices[..at].find_where(each => each.as_compared() == invoices[at].as_compared())
      else continue
    shown = invoices[at].as_compared()
    reasons.push(
      "customers[{at}]: {described.customers[twin].id} and {later.id} both have invoice "
        + "{shown.number} from {shown.seller}, so give one of them a different number"
    )
  }

  expect check_description(described) == (reasons.first() else "accepted")
}
