// A caller may keep an outline or a catalog in a constant.

import outlines { Catalog, Outline }
import ./shapes/fixed

fn plate_outline() -> Outline {
  Outline(fixed.rectangle(5, 3)) catch _ { panic("a rectangle is an outline") }
}

fn plate_catalog() -> Catalog<Int> {
  var catalog = Catalog<Int>.new()
  catalog.put(1, plate_outline())
  catalog
}

// A constant can't hold a Frozen, so callers' constants would break if either of these had one.
const plate = plate_outline()
const stock = plate_catalog()

test "an outline or a catalog that's a constant can be searched, and has its scale" {
  expect stock.rank(plate, 1)[0].comparison.scale == 1.0
}
