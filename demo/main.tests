import system { FakeStdout }

test "a mistyped start date causes no other complaint, and hides only what depends on it" {
  var stdout = FakeStdout.new()
  code = with Console = edit stdout { main() }
  expect code == 0
  expect stdout.out.utf8_lossy() == """
    With start = 2027-02-30:
      invalid    start
      undecided  the stay starts before it ends (waits for start)
      undecided  a stay is at most 30 nights (waits for start)
      undecided  the nights match the dates (waits for start)
      undecided  payment is due a week ahead (waits for start)
      passed     there is one way to reach you
      FAILED     a business gives its VAT id (see customer, vat_id)
    With start = 2027-02-28:
      passed     the stay starts before it ends
      passed     a stay is at most 30 nights
      passed     the nights match the dates
      FAILED     payment is due a week ahead (see pay_by, start)
      passed     there is one way to reach you
      FAILED     a business gives its VAT id (see customer, vat_id)

    """
}
