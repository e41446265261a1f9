# coinbox
A driver for the coin mechanism of a library's print station. It learns a currency from sample drops, recognizes each coin before it reaches the gate, confirms its passage and routes it to a change tube or the cashbox. It pays change, replans around jams, and reports every amount taken, returned or owed. A simulated mechanism and an invented currency come with it.

    slot -> two coils -> gate -> exit sensor -> sorter -> tubes or cashbox
                           |                                |
                           +---------> return cup <---------+

## A first program
Add the package with `stet add PATH/TO/THIS/FOLDER library/coinbox`.

```stet
import library/coinbox { CoinBox, Event, Journal, Mechanism, Tube }
import library/coinbox/simulator { Machine }

type Printed {}

Printed is Journal {
  fn record(self, event: Event) { Console.print("{event}") }
}

fn run_for_a_second(edit box: CoinBox, edit machine: Machine) {
  for _ in 0..simulator.ticks_per_second {
    reading = machine.step()
    with Mechanism = edit machine, Journal = (Printed {}) { box.tick(reading) }
  }
}

fn main() {
  tubes = [Tube { value: 5, capacity: 50, count: 9 }, Tube { value: 2, capacity: 50, count: 9 }]
  var box = CoinBox.new(simulator.learn_currency(), tubes, simulator.settings)
  var machine = Machine.new(tubes)

  machine.insert(:quill)  // It's worth 20.
  run_for_a_second(edit box, edit machine)

  // This fails, and moves no money, if the sale is refused.
  with Mechanism = edit machine, Journal = (Printed {}) { box.sell(14) }
  run_for_a_second(edit box, edit machine)  // The change is 2, 2 and 2.
}
```

demo/main.stet is a longer one, with a washer, a refused sale and a jam.

| Call | What it does |
|-|-|
| `tick(reading)` | Takes one reading of the sensors, and moves the gate, the sorter and the tubes. It never waits. |
| `sell(price)` | Takes the price from the credit and pays the rest as change, or fails with the reason. |
| `refund()` | Pays back the credit. What the tubes can't pay becomes a debt. |
| `can_pay(amount)` | Says whether the tubes could pay exactly that, as for an "exact money only" sign. |
| `books`, `tubes`, `cashbox`, `is_locked`, `is_busy()` | Show the accounts, the stock and the box's state. |
| `restock(tube, count)`, `empty_cashbox()`, `repay(amount)`, `unlock()` | Record what an attendant did. |

## With your own mechanism
1. Provide the `Mechanism` port and measure its `Settings`. Both are in mechanism.stet.
2. Record the coils while eight or more coins of one denomination roll past the shut gate, and call `currency.learn(value, drops, settings.threshold)` on a `Currency.new()`. Do that for each denomination. To skip it next time, keep `currency.denominations` and `add` them.
3. Provide the `Journal` port, whose events are in journal.stet. The package saves nothing itself.
4. Call `tick` at a steady rate, such as the simulator's 10,000 times a second. One task owns the box, and makes its other calls between ticks.

A coin's value can be up to 65,535, and a tube can hold up to 255 coins.

## Speed
bench/main.stet measured these on one x86-64 core. A tick takes about 4 ns on average. Planning change of up to 100 from six full tubes takes about 0.13 µs, and planning to pay all that they hold takes 9 µs. A plan is made for each coin that's paid, and its cost grows with the amount divided by the coins' common divisor. At the limits, with six full tubes of coins near 65,535, it takes 54 ms and needs 88 MB.

## What's proved
These assume that your providers don't call the two ports themselves.
- Money accepted always equals sales, change, remaining credit and recorded debts. The events that a call reports add up to what it changed in the books.
- Credit is given exactly when an admitted coin passes the exit sensor inward. It's that coin's value, given once, and a coin is admitted only if its features match exactly one denomination. Measuring the features and learning the denominations are only tested.
- A sale goes ahead only if the credit covers it and, by the box's counts, tubes that aren't jammed hold the exact change. A refused sale moves no money. That exact change is always found when it exists is only tested.
- A tube is pushed only if, by the box's count, it has a coin, isn't jammed, and its coin is worth no more than the credit. Change from a tube counts as paid only when its coin is seen to fall, and a payout ends with no credit left over: what wasn't paid is a debt.
- `tick`, `sell` and `refund` allocate no memory, unless your providers do.

## What's only tested
- The planner pays as much as the tubes can. It's compared with a plain search.
- The gate opens in time, fakes come back even when they're close to a good coin, and each coin lands where the box counts it. Generated days in the simulator compare the books with where the coins really are. No real hardware has been tried.
- The driver doesn't panic. Indexes and sums are checked at run time, and naming a tube that doesn't exist panics.
