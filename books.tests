test "each event moves its amount, and is reported" {
  events: List<Event> = [
    :credited(100),
    :sold(60),
    :paid(20),
    :owed(13),
    :repaid(4),
    :unconfirmed(5),
  ]
  var books = Books.new()
  for event in events { books.post(event) }

  expect books == Books { accepted: 100, sales: 60, change: 24, credit: 7, debts: 9 }
  expect Journal.record.calls.map(call => call.args.event) == events
}
