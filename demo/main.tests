import system { FakeLog, FakeStdout }

const story = """
  Ada owes 44. She tries a washer, flicks a folio in, and then drops it gently.
    returned a coin (unknown)
    returned 50 (too_fast)
    took 50
    sold a printout for 44
    paid back 2
    paid back 2
    paid back 2
  Ben owes 17. He pays with a quill, and then finds a dot.
    took 20
    refused: the tubes can't pay the exact change
    took 2
    sold a printout for 17
    paid back 5
  Cy owes 60. He pays with a tome, but the quills' tube is sticky.
    took 100
    sold a printout for 60
    tube 2 jammed
    paid back 5
    paid back 5
    paid back 5
    paid back 2
    owes 23, so please see the desk
  Accepted 172 = sales 121 + change 28 + credit 0 + debts 23
  """

test "the three visitors are served" {
  var stdout = FakeStdout.new()
  with Console = edit stdout, Log = FakeLog.new() { main() }
  expect stdout.out.utf8_lossy() == "{story}\n"
}
