fn known_number(whole: Int, fraction: Fraction = 0) -> Entry {
  :known(:number(Number { whole, fraction }))
}

test "nothing but spaces is blank, whatever the kind" (kind: Kind) {
  expect ["", " ", "\t\n", "\u{a0}"].all(input => Field(kind).read(input) == :blank)
}

test "free text is kept as it was entered" {
  expect Field(:text).read(" open sesame ") == :known(:text(" open sesame "))
}

test "a choice has to be one of its options" {
  size = Field(:choice(["small", "large"]))
  expect size.read(" large ") == :known(:text("large"))
  expect size.read(each("Large", "medium")) == :unknown
}

test "an integer is whole, and fits in an Int" {
  expect Field(:integer).read(" -12 ") == known_number(-12)
  expect Field(:integer).read(each("1.5", "1,000", "ten", "9223372036854775808")) == :unknown
}

test "a decimal is exact, and is never rounded" {
  price = Field(:decimal(2))
  expect price.read("12.5") == known_number(12, one / 2)
  expect price.read("-0.25") == known_number(0, -one / 4)
  expect Field(:decimal(18)).read("0.000000000000000001") == known_number(0, 1)
  expect price.read(each("1.005", "60.000", "1,50", "NaN", "1e999")) == :unknown
}

test "a date has to exist" {
  expect Field(:date).read("1970-01-31") == known_number(30)
  expect Field(:date).read(each("2027-02-29", "2027-13-01", "1/3/27")) == :unknown
}

test "a time is a number of seconds" {
  expect Field(:time_of_day).read("01:00:02.5") == known_number(3602, one / 2)
  expect Field(:time_of_day).read(each("24:00", "9am")) == :unknown
  expect Field(:moment).read("1970-01-01T01:01:00+01:00") == known_number(60)
  expect Field(:moment).read(each("2027-01-06", "2027-01-06T09:00:00")) == :unknown
}

test "a time of day is read to the millisecond, and a moment to the microsecond" {
  expect Field(:time_of_day).read(each("00:00:00.001", "00:00:00.0019"))
    == known_number(0, one / 1000)
  expect Field(:moment).read(each("1970-01-01T00:00:01.000001Z", "1970-01-01T00:00:01.0000019Z"))
    == known_number(1, one / 1_000_000)
  expect Field(:moment).read("1969-12-31T23:59:59.999999Z") == known_number(0, -one / 1_000_000)
}

test "a leap second is the next second in a moment, and is invalid in a time of day" {
  expect Field(:moment).read(each("2016-12-31T23:59:60Z", "2017-01-01T00:00:00Z"))
    == known_number(1_483_228_800)
  expect Field(:time_of_day).read("23:59:60") == :unknown
}

test "a decimal is limited by its places" {
  expect Field(:decimal(18)).read("9") == known_number(9)
  expect Field(:decimal(18)).read("10") == :unknown
  expect Field(:decimal(17)).read("10") == known_number(10)
}
