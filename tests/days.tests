// Generated days at the print station, in which visitors, jams and the attendant overlap. What the
// box says is compared with where the simulated coins really are.

import coinbox { Event }
import random
import coinbox/simulator { Piece }
import ./harness { Harness }
import ./rig { Rig }
import ./tubes { payable, tube }

type Position = Size where it < 4
type Coins = Size where it <= 4
type Price = Int where 0 <= it <= 120

type Step =
  | insert(Piece, u8)  // The speed is in hundredths.
  | wait(u8)
  | settle
  | sell(Price)
  | refund
  | stick(Position)
  | shake(Position)
  | restock(Position, Coins)

type Day { rig: Rig, inserted: List<Piece> = [], events: List<Event> = [] }

fn Day.new(seed: Int) -> Day {
  Day { rig: Rig.new([tube(5, 3, 4), tube(50, 0, 4), tube(2, 4, 4), tube(20, 2, 4)], seed) }
}

fn Day.sell(edit self, price: Price) {
  due = @rig.box.books.credit - price
  if @rig.box.is_busy() {
    expect @rig.sell(price) fails :busy
  } else if due < 0 {
    expect @rig.sell(price) fails :not_enough_credit
  } else if not payable(@rig.box.tubes).has(due) {
    expect @rig.sell(price) fails :no_exact_change
  } else {
    expect @rig.sell(price) succeeds
  }
}

fn Day.take_step(edit self, step: Step) {
  match step {
    :insert(piece, speed) => {
      @rig.machine.insert(piece, F64(speed) / 100.0)
      @inserted.push(piece)
    }
    :wait(time) => @rig.run(Int(time) * 16)
    :settle => @rig.settle()
    :sell(price) => @sell(price)
    :refund => @rig.refund() catch :busy {}
    :stick(at) => @rig.machine.make_sticky(at)
    :shake(at) => @rig.machine.shake(at)
    :restock(at, count) => @rig.restock(at, count) catch :busy {}
  }

  @events.append(@rig.events())
}

fn worth(pieces: [Piece]) -> Int { pieces.sum(piece => Int(piece.worth)) }

fn Day.audit(edit self) {
  @take_step(:settle)
  box = @rig.box
  machine = @rig.machine

  // Every coin either earned its value or came back, and every fake came back.
  expect box.books.accepted == worth(@inserted) - worth(machine.cup)
  expect machine.cup.count(piece => piece.worth == 0) == @inserted.count(piece => piece.worth == 0)

  expect box.cashbox == worth(machine.cashbox)
  for at, each in box.tubes { expect each.count == machine.coins_in(at) }

  var taken = 0, sold = 0, paid = 0, owed = 0, spilled = 0
  var may_owe = true  // A sale promises exact change, and only a jam can break that.
  for event in @events {
    match event {
      :credited(value) => {
        taken += value
        may_owe = true
      }
      :sold(price) => {
        sold += price
        may_owe = false
      }
      :paid(value) => paid += value
      :owed(amount) => {
        expect may_owe
        owed += amount
      }
      :spilled(value) => spilled += value
      :jammed(_) => may_owe = true
      :returned(_, _) | :unconfirmed(_) => {}
      :repaid(_)
        | :stray_coin
        | :suspect(_)
        | :pulled_back
        | :coils_blocked
        | :called_off(_)
        | :price_changed(_, _)
        | :credit_cancelled(_) => panic("nothing in a day causes {event}")
    }
  }

  expect (taken, sold, paid, owed)
    == (box.books.accepted, box.books.sales, box.books.change, box.books.debts)
  expect taken == sold + paid + owed + box.books.credit
  expect paid + spilled == machine.paid_out.sum(value => Int(value))
}

type Steps = List<Step> where it.size <= 24

test "the books agree with the coins after any steps" (steps: Steps, seed: u8) {
  var day = Day.new(seed)
  for step in steps { day.take_step(step) }
  day.audit()
}

fn random_step(edit rng: random.Rng) -> Step {
  match rng.below(20) {
    0..=5 => :insert(Piece.all[rng.below(Piece.all.size)], u8(rng.below(200)))
    6..=8 => :wait(u8(rng.below(256)))
    9..=11 => :settle
    12..=14 => :sell(rng.below(60))
    15 => :refund
    16 => :stick(rng.below(4))
    17 => :shake(rng.below(4))
    else => :restock(rng.below(4), rng.below(5))
  }
}

test "the books agree with the coins through a long day" {
  set_time_limit(120s)
  var day = Day.new(1), rng = random.new(1)
  for _ in 0..100 {
    for _ in 0..30 { day.take_step(random_step(edit rng)) }
    day.audit()
  }

  // The day has to have met the hard cases.
  expect day.events.any(event => event is :owed(_))
  expect day.events.any(event => event is :jammed(_))
  expect day.events.any(event => event is :spilled(_))
  expect day.events.any(event => event is :unconfirmed(_))
}
