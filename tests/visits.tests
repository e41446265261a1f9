// Generated visits with charges. The box is compared with a plain search of what its tubes can pay.

import coinbox { CoinBox, Tube, Value }
import random
import coinbox/simulator { Piece }
import ./harness { Harness, Output }
import ./probe { Probe }
import ./rig { Rig }
import ./steps { Step, Steps, stock, take_step }
import ./tubes { payable, tube }

fn with_coin(value: Value, take tubes: List<Tube>) -> List<Tube> {
  for edit each in tubes {
    if each.is_jammed or each.is_suspect { continue }
    if each.value == value and each.count < each.capacity {
      each.count += 1
      break
    }
  }

  tubes
}

fn passes(value: Value, tubes: [Tube], credit: Int, price: Int) -> Bool {
  total = credit + value
  payable(with_coin(value, tubes)).has(if total >= price { total - price } else { total })
}

// How a charge stands once its coins have stopped, from the worst to the best.
type Outlook = called_off | open_but_unrefundable | settled

fn outlook(tubes: [Tube], credit: Int, price: Int) -> Outlook {
  if credit >= price {
    if payable(tubes).has(credit - price) { :settled } else { :called_off }
  } else {
    if payable(tubes).has(credit) { :settled } else { :open_but_unrefundable }
  }
}

// A new price mustn't leave the visitor worse off, whether or not a coin that's due comes.
fn may_change(box: CoinBox, due: Value?, was: Int, price: Int) -> Bool {
  before = outlook(box.tubes, box.books.credit, was)
  after = outlook(box.tubes, box.books.credit, price)
  value = due else return Int(after) >= Int(before)

  tubes = with_coin(value, box.tubes)
  total = box.books.credit + value
  Int(outlook(tubes, total, price)) >= Int(outlook(tubes, total, was))
    and (after is not :called_off or before is :called_off)
}

// Follows each charge by the box's reports.
type Watcher {
  probe: Probe,
  price: Int? = none,
  due: Value? = none,         // The gate has opened for this coin, which has had no report yet.
  is_promised: Bool = false,  // A coin was taken toward the charge, and no tube has failed since.
  has_trouble: Bool = false,  // A tube has failed since the gate last opened.
  seen: List<Output> = [],
}

fn Watcher.watch(edit self, step: Step) {
  before = copy @probe.box
  is_done = take_step(edit @probe, step)
  if is_done and step is :open_charge(price) | :sell(price) {
    expect @price is none
    @price = price
  }

  outputs = @probe.outputs()
  if step is :change_price(price) { @check_change(price, is_done, before, outputs) }
  for output in outputs { @check(output, step, before) }

  expect @probe.box.charge == @price
  if @probe.box.is_locked or (is_done and step is :refund) { expect @price is none }
  if @price is none and not @probe.box.is_busy() { @is_promised = false }
  @check_display()
}

fn Watcher.check_change(edit self, price: Int, is_done: Bool, before: CoinBox, outputs: [Output]) {
  expect is_done == (@price is some(was) and may_change(before, @due, was, price))
  if is_done and @price is some(was) {
    is_sale = not before.is_busy() and before.books.credit >= price
    expect outputs[0] == :report(:price_changed(was, price))
    expect outputs.get(1) == if is_sale { Output.report(:sold(price)) } else { none }
    expect @probe.box.books.credit == before.books.credit - if is_sale { price } else { 0 }
    @price = price
  } else {
    expect outputs == [] and @probe.box.figures() == before.figures()
  }
}

fn Watcher.check(edit self, output: Output, step: Step, before: CoinBox) {
  // Nobody has to put their coins in again unless they ask to, or something goes wrong.
  if output is :report(:called_off(_)) {
    expect step is :refund or @seen.last() == :report(:pulled_back) or @has_trouble
  }

  @seen.push(output)
  if output is :gate(true) | :report(:returned(_, :no_exact_change)) {
    (:pay(at, _) | :roll(at)) = step else panic("only a coin is judged")
    should_pass =
      @price.map(price => passes(stock[at].value, before.tubes, before.books.credit, price))
    expect (output is :gate(true)) == (should_pass else true)
    if output is :gate(true) { @due = stock[at].value }
  }

  match output {
    :gate(true) => @has_trouble = false
    :report(:jammed(_) | :spilled(_) | :suspect(_)) => {
      @has_trouble = true
      @is_promised = false
    }
    :report(:credited(_)) => {
      @due = none
      @is_promised = @price is not none and not @has_trouble
    }
    :report(:unconfirmed(_)) => @due = none
    :report(:sold(price) | :called_off(price)) => expect @price.take() == price
    :report(:owed(_)) => expect not @is_promised
    else => {}
  }
}

fn Watcher.check_display(edit self) {
  shown = @probe.box.acceptable_coins()
  box = @probe.box
  if @price is some(price) and price > box.books.credit {
    values = box.currency.denominations.map(each => each.value)
    expect shown == values.filter(value => passes(value, box.tubes, box.books.credit, price))
    expect box.amount_due() == price - box.books.credit
  } else {
    expect shown == [] and box.amount_due() == 0
    expect @price is none or box.is_busy()
  }
}

test "a charge ends once, and leaves nobody owed unless a tube fails" (day: Steps) {
  var watcher = Watcher { probe: Probe.new(stock) }
  for step in day { watcher.watch(step) }
}

fn random_step(edit rng: random.Rng) -> Step {
  match rng.below(50) {
    0..=9 => :pay(rng.below(4), none)
    10 => :pay(rng.below(4), rng.below(3))
    11..=14 => :roll(rng.below(4))
    15..=18 => :pass_inward
    19 => :pull_back
    20..=21 => :fall(rng.below(4))
    22..=25 => :wait(rng.below(5))
    26..=30 => :open_charge(rng.below(26))
    31..=32 => :refund
    33..=36 => :restock(rng.below(4), rng.below(5))
    37..=39 => :unlock
    else => :change_price(rng.below(26))
  }
}

test "the same holds through a long day" {
  set_time_limit(120s)
  var watcher = Watcher { probe: Probe.new(stock) }, rng = random.new(1)
  for _ in 0..12_500 {
    watcher.watch(random_step(edit rng))
    while watcher.seen.last() is some(:push(at)) and rng.below(8) > 0 { watcher.watch(:fall(at)) }
  }

  // The day has to have met the hard cases.
  seen = watcher.seen
  pairs = List.filled_by(seen.size - 1, at => (seen[at], seen[at + 1]))
  expect pairs.any(pair => pair is (:sorter(:cashbox), :report(:sold(_))))
  expect pairs.any(pair => pair is (:report(:pulled_back), :report(:called_off(_))))
  expect pairs.any(pair => pair is (:report(:called_off(_)), :report(:owed(_))))
  expect pairs.any(pair => pair is (:report(:price_changed(_, _)), :report(:sold(_))))
  expect pairs.any(pair => pair is (:report(:unconfirmed(_)), :report(:sold(_))))
  expect seen.any(output => output is :report(:returned(_, :no_exact_change)))
}

// Random days seldom have two changes while one coin moves.
test "the same holds for any two prices that are given while a coin is on its way in" {
  set_time_limit(120s)
  var start = Watcher { probe: Probe.new([tube(5, 1, 4), tube(2, 2, 2)]) }
  steps: List<Step> = [:open_charge(each(4, 7, 17)), :pay(2, none), :roll(each(0..3))]
  for step in steps { start.watch(step) }

  for first in 0..=25 {
    for second in 0..=25 {
      changes: List<Step> = [:change_price(first), :change_price(second)]
      for middle in [changes, changes + [:pass_inward], [changes[0], :pass_inward, changes[1]]] {
        var watcher = copy start
        for step in middle + [:wait(4), :wait(4), :wait(4), :refund] {
          watcher.watch(step)
          while watcher.seen.last() is some(:push(at)) { watcher.watch(:fall(at)) }
        }

        expect watcher.probe.box.books.credit == 0 and watcher.probe.box.books.debts == 0
      }
    }
  }
}

test "none of 200 visitors leaves with a debt, though nobody restocks" {
  set_time_limit(120s)
  var rig = Rig.new([tube(2, 5), tube(5, 5), tube(20, 2)]), rng = random.new(1), sales = 0
  for _ in 0..200 {
    price = 2 + rng.below(99)
    rig.open_charge(price)
    for _ in 0..6 {
      if rig.box.charge is none { break }
      piece = Piece.all[rng.below(Piece.all.size)]
      is_shown = rig.box.acceptable_coins().any(value => value == piece.worth)
      returns = rig.machine.cup.size
      rig.drop(piece)
      expect (rig.machine.cup.size == returns) == is_shown
    }

    if rig.box.charge is none { sales += price } else { rig.refund() }
    rig.settle()
    books = rig.box.books
    expect (books.sales, books.credit, books.debts) == (sales, 0, 0)
    expect rig.machine.paid_out.sum(value => Int(value)) == books.accepted - sales
  }

  expect sales > 0
}
