// Three visitors pay for printouts at a simulated coin box.

import coinbox { Amount, CoinBox, Event, Journal, Mechanism, Tube }
import coinbox/simulator { Machine, Piece }

type Display {}

Display is Journal {
  fn record(self, event: Event) { Console.print("  {describe(event)}") }
}

fn describe(event: Event) -> Text {
  match event {
    :credited(value) => "took {value}"
    :sold(price) => "sold a printout for {price}"
    :paid(value) => "paid back {value}"
    :owed(amount) => "owes {amount}, so please see the desk"
    :repaid(amount) => "the desk repaid {amount}"
    :returned(some(value), reason) => "returned {value} ({reason.name})"
    :returned(none, reason) => "returned a coin ({reason.name})"
    :unconfirmed(value) => "didn't see {value} pass, so please check the cup"
    :stray_coin => "a stray coin went in"
    :pulled_back => "locked, since a coin was pulled back"
    :jammed(tube) => "tube {tube} jammed"
    :suspect(tube) => "tube {tube} may hold a wrong coin"
    :spilled(value) => "{value} fell from a tube unasked"
    :called_off(price) => "called off the charge of {price}"
    :price_changed(was, price) => "changed the price from {was} to {price}"
    :credit_cancelled(amount) => "the desk cancelled {amount} of the credit"
    :coils_blocked => "the coils are blocked, so please see the desk"
  }
}

type Station { box: CoinBox, machine: Machine }

// With real hardware, a timer would do this.
fn Station.tick(edit self) {
  reading = @machine.step()
  with Mechanism = edit @machine, Journal = (Display {}) { @box.tick(reading) }
}

// A visitor takes half a second to find each coin.
fn Station.insert(edit self, piece: Piece, speed: simulator.Speed = 0.5) {
  @machine.insert(piece, speed)
  for _ in 0..simulator.ticks_per_second / 2 { @tick() }
}

fn Station.buy(edit self, price: Amount) {
  with Mechanism = edit @machine, Journal = (Display {}) {
    @box.sell(price) catch refusal { Console.print("  refused: {refusal}") }
  }

  while @box.is_busy() { @tick() }
}

fn main() {
  tubes = [
    Tube { value: 2, capacity: 50, count: 3 },
    Tube { value: 5, capacity: 50, count: 4 },
    Tube { value: 20, capacity: 50, count: 2 },
  ]

  var station = Station {
    box: CoinBox.new(simulator.learn_currency(), tubes, simulator.settings),
    machine: Machine.new(tubes),
  }

  Console.print("Ada owes 44. She tries a washer, flicks a folio in, and then drops it gently.")
  station.insert(:washer)
  station.insert(:folio, speed: 2.4)
  station.insert(:folio)
  station.buy(44)

  Console.print("Ben owes 17. He pays with a quill, and then finds a dot.")
  station.insert(:quill)
  station.buy(17)
  station.insert(:dot)
  station.buy(17)

  Console.print("Cy owes 60. He pays with a tome, but the quills' tube is sticky.")
  station.machine.make_sticky(2)
  station.insert(:tome)
  station.buy(60)

  books = station.box.books
  Console.print(
    "Accepted {books.accepted} = sales {books.sales} + change {books.change}"
      + " + credit {books.credit} + debts {books.debts}"
  )
}
