test "any count of units is split exactly, at any number of places" (units: Int) {
  places = each(0..=max_places)
  number = Number.from_units(units, places)
  expect i128(number.whole) * one + number.fraction == i128(units) * 10.pow(max_places - places)
}
