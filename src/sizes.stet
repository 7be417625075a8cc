// Packages' sizes, and the space that they take.
import ./description { Description, Dimensions, Package }
import ./mistakes { refuse }

pub fn cubic_cm(size: Dimensions) -> Int { size[0] * size[1] * size[2] }

// Identical packages are measured together, and rounded up once.
pub fn litres(count: Int, size: Dimensions) -> Int { (count * cubic_cm(size)).ceil_div(1000) }

pub fn are_given(described: Description) -> Bool {
  described.containers.any(container => container.packages.any(has_any_size))
}

fn has_any_size(package: Package) -> Bool {
  package.size_cm is not none or package.packages.any(has_any_size)
}

// Refuses `what` in a shipment that has no sizes.
pub fn need(has_sizes: Bool, what: Str, place: Str) {
  if not has_sizes {
    refuse(place, "{what} needs sizes, but no package has a size_cm")
  }
}

// Takes a package that's directly in a container, in a shipment with sizes.
pub fn refuse_missing(package: Package, is_shared_pallet: Bool, place: Str) {
  reason = "this package needs a size_cm, since another in the shipment has one"
  if package.size_cm is none { refuse(place, reason) }
  if is_shared_pallet
      and package.packages.find_where(carton => carton.size_cm is none) is some(at) {
    refuse("{place}.packages[{at}]", reason)
  }
}

pub fn refuse_too_small(package: Package, place: Str) {
  size = package.size_cm else return

  // The count of inner cartons has no limit, so their volume may not fit in an Int.
  inside = package.packages.sum(inner => i128(inner.count) * (inner.size_cm.map(cubic_cm) else 0))
  if inside > cubic_cm(size) {
    refuse(
      place,
      "this package is {cubic_cm(size).with_commas()} cm3, but those in it take "
        + "{inside.text().with_commas()} cm3, so give its size as loaded",
    )
  }
}
