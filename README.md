# coinbox
This package drives the coin mechanism of a library's print station. It learns a currency from sample drops, recognizes each coin before it reaches the gate, and routes it to a change tube or the cashbox. It pays change, replans around jams, and reports every amount that's taken, returned or owed. A simulated mechanism and an invented currency come with it, so you can try it with no hardware.

    slot -> two coils -> gate -> exit sensor -> sorter -> tubes or cashbox
                           |                                |
                           +---------> return cup <---------+

## Taking payment for a printout
From the folder that holds this package as `coinbox`, make a program and add the package to it:

```sh
stet new station tool empty
cd station
stet add ../coinbox library/coinbox
```

Put this in src/main.stet. It opens a *charge* of 14, which tells the box the price, and then puts in two coins.

```stet
import library/coinbox { CoinBox, Event, Journal, Mechanism, Tube }
import library/coinbox/simulator { Machine }

// The box reports all that happens to a Journal. This one prints it.
type Printed {}

Printed is Journal {
  fn record(self, event: Event) { Console.print("{event}") }
}

fn run_for_a_second(edit box: CoinBox, edit machine: Machine) {
  for _ in 0..simulator.ticks_per_second {
    reading = machine.step()
    with Mechanism = edit machine, Journal = (Printed {}) { box.tick(reading) }
  }
}

fn main() {
  tubes = [Tube { value: 5, capacity: 50, count: 9 }, Tube { value: 2, capacity: 50, count: 9 }]
  var box = CoinBox.new(simulator.learn_currency(), tubes, simulator.settings)
  var machine = Machine.new(tubes)

  with Mechanism = edit machine, Journal = (Printed {}) { box.open_charge(14) }
  coins = box.acceptable_coins()
  Console.print("Please pay {box.amount_due()}, with any of {coins}.")

  machine.insert(:tome)  // This coin is worth 100.
  run_for_a_second(edit box, edit machine)

  machine.insert(:quill)  // This one is worth 20.
  run_for_a_second(edit box, edit machine)
}
```

Then `stet run` prints:

```text
Please pay 14, with any of [2, 5, 20, 50].
returned(some(100), no_exact_change)
credited(20)
sold(14)
paid(2)
paid(2)
paid(2)
```

The 100 comes back, since the tubes can't pay 86. The 20 makes the sale, and three 2s are its change. **Wait for `:sold` before you print,** since a charge with nothing due can still be called off.

In this package's folder, `stet run demo/main.stet` shows three more visitors, with a washer, a refused sale and a jam. To use real hardware, see [Installing a box](#installing-a-box).

## What's proved
A coin is *due* from when the gate opens for it until it passes the exit sensor or its time runs out. A *stray* is anything that passes inward when no coin is due. A tube is *working* unless it's [jammed or suspect](#tubes-that-are-out-of-use).

- **Books.** Money accepted always equals sales, change, remaining credit and recorded debts. The events that a call reports add up to what it changed in the books.
- **Credit.** A coin is admitted only if its features match exactly one denomination, and no two of those have the same value. It earns its value, once, exactly when something passes the exit sensor inward while it's due.
- **The gate.** It's open only while a coin is due, for `passage_ticks` at most, and never while something is over the coils. It opens for just the coins under [Which coins are taken](#which-coins-are-taken).
- **Reports.** Whatever leaves the coils is reported once, as credited, returned or unconfirmed. Coins that are over the coils together get one report. An admitted coin that gets no credit is reported as unconfirmed, with its value. A stray, a tube that turns suspect, a passage outward, a jam and a coin that falls unasked are reported when they happen, and on no other tick.
- **Blocked coils.** They show as blocked exactly while something has been over them for `blocked_ticks` in a row. That's reported once, as it begins, and their clearing is reported as one unreadable return.
- **Routing.** A credited coin is counted just where the sorter is told to send it: in the first working tube of its value that has room, or else in the cashbox. After `sorter_ticks`, the sorter goes back to the cashbox. Nothing else changes those counts, except a coin that falls, `restock` and `empty_cashbox`.
- **Suspect tubes.** A tube turns suspect exactly when a stray passes while the sorter is told to lead to it, and only `restock` clears that.
- **Sales.** `sell` goes ahead exactly when the box is idle and unlocked, no charge is open, the credit covers the price, and the working tubes hold the exact change. A refused sale moves no money.
- **Opening a charge.** It's refused exactly when the box is locked, is busy or has one open, or when the credit covers the price and the exact change isn't there. After that, only `change_price` changes its price.
- **Paying toward a charge.** `amount_due` is what the credit lacks. While money is due, `acceptable_coins` lists just the denominations that pass the charge's test, or none if the coils are blocked. A coin that passes is never returned for want of change.
- **Changing the price.** It's refused for just the reasons [below](#changing-the-price), and then changes and reports nothing. Otherwise it's reported once, with both prices, and makes the sale exactly when the box is idle and the credit covers the new price. The credit changes only by that sale, and the call never calls a charge off.
- **Ending a charge.** Its end is reported once, as sold or called off, with its last price. A tick sells a covered charge just when the sorter goes back or a due coin's time runs out, if the box hasn't locked and the tubes hold the exact change. Only a refund, locking or want of that change calls a charge off. A coin that's over the coils when a charge ends is admitted only under a new one, which stays open while that coin is due.
- **No debt from a charge.** Once a coin has been credited toward a charge, neither its sale nor the refund that calls it off leaves a debt, however its price is changed. That holds unless a tube jams, a coin spills or a stray heads for a tube after the gate has opened for that coin. [Some credit isn't covered](#when-a-visitor-can-be-left-owed).
- **Paying.** A tube is pushed only if it's working and has a coin that's worth no more than the credit. Each coin gets exactly one push, after the one before it has fallen or been given up on. It counts as paid only when it's seen to fall, and the tube counts as jammed just when it doesn't fall in time. When a payout ends, all the credit has been paid or recorded as owed.
- **Debts.** A sale leaves no debt unless a tube jams or spills a coin. A refund, or the rest of a payout after a jam, pays the most that the working tubes could, unless there's a later jam or spill. Only the remainder is owed.
- **Locking.** The box locks exactly when the beams show a passage that ends further out than it began, however fast, and only `unlock` unlocks it. Meanwhile it admits and credits nothing, and refuses charges, sales and refunds. A payout that has begun pays as much as it would have.
- **Cancelling credit.** It's refused for just the reasons [below](#a-coin-thats-pulled-back), and then changes and reports nothing. Otherwise it's reported once, takes just that amount off the credit and the money accepted, and changes nothing else.
- **Restarts.** A box that's started from another's figures has the same books, cashbox total, lock and tubes, is idle and has no charge. `restart` fails for just the reasons [below](#saving-and-restarting), and never for a box's own figures, and adding up the accounts can't panic. Only `restock`, `empty_cashbox` and `unlock` change the figures with no report.
- **Learning.** Nothing is learned from drops of which more than half match one known denomination. The refusal `:looks_like` is given only then, and names the earliest such denomination. Any refusal leaves the currency as it was.
- **Running.** `tick`, `open_charge`, `change_price`, `sell` and `refund` allocate no memory, and neither hang nor panic, unless your providers do. They do panic if a reading names a tube that doesn't exist, or if the takings, with any coin that's due, outgrow an Int.

The proofs are about what the box is told by its sensors and settings, and what it tells its two ports. They can't say that the hardware obeys, or that a tube holds what the box has counted, and [the sensors can miss things](#what-the-sensors-can-miss). They assume that your providers don't call the ports themselves. A rule that spans several calls is proved a call at a time, with each keeping what the next one needs, and only the figures outlast a restart.

To read a rule's claims, look for its name in coinbox.stet and rules.stet, or at the top of the call that it's about. Those for Running, and for a box's own figures, are in proved.stet.

## What's only tested
No real hardware has been tried. The tests check these things, which aren't proved:
- A coin's features and speed are measured as plain versions measure them, and the same traces are unreadable. Its width and the gate's timing are right for coins whose true size and position are known.
- No pause or change of speed over the coils gets one of the simulator's fakes taken, or a good coin taken for another, and coins that roll freely are taken. Those tests send one piece at a time.
- Moving coins end up where the commands should send them. The gate is open when a coin arrives, fakes come back even when they're close to a good coin, and a stray isn't sent to a later coin's tube. Through generated days, the books agree with where the simulated coins are.
- Learning takes good drops, makes the right windows, and gives its other refusals in order.
- The largest coins are paid first.
- A returned coin and a refused restock get the right reason.
- Reports come in order. A suspect tube's comes just once, right after its stray's. A charge is called off right after the passage outward, or before its refund pays anything. A sale comes right after the new price or the unconfirmed coin that led to it.
- The figures read back from JSON as they were written, and are refused if they lack any field or have an overfull tube. Older figures and denominations still load.
- Setting up a box, learning and the attendant's calls don't panic. Their indexes and sums are checked at run time, and restocking a tube that doesn't exist panics.

## Installing a box
1. Provide the `Mechanism` port and measure its `Settings`. Both are in mechanism.stet.
2. Provide the `Journal` port, whose events are in journal.stet.
3. Teach each denomination to a `Currency.new()`. Record the coils while eight or more of its coins roll past the shut gate, from as gently to as briskly as visitors will put them in, and call `currency.learn(value, drops, settings.threshold)`. To skip this next time, keep `currency.denominations` and `add` them.
4. Shut the gate, set the sorter to the cashbox, and make the box with `CoinBox.new`. A coin's value can be up to 65,535, and a tube can hold up to 255 coins.
5. Call `tick` at a steady rate, such as the simulator's 10,000 times a second. One task owns the box, and makes its other calls between ticks.
6. [Save the box's figures](#saving-and-restarting), since the package stores nothing.

**Try each coin after teaching.** Denominations may overlap, and a coin that matches two comes back. A known coin that's flicked in very fast can be learned as a new one, after which all of its kind may come back.

### What the mechanism needs
- **It has to have a string cutter or a one-way flap.** Without one, a coin on a string can earn credit, be refunded from the tubes and then be pulled out. The box locks only after that, and not at all for a pull that only one reading sees.
- **It has to keep anything from lingering between the coils and the gate,** where no sensor watches. A fake that's kept there for longer than `approach_ticks` can go in ahead of a good coin, and earn that coin's credit.
- **Its sorter has to bear moving on a stray.** It's sent back when the credited coin's time is up, even if another coin is in it then.
- **Its exit sensor's beams must miss a coin's hole.** Otherwise the coin may be read as a coin and a stray, and its tube turns suspect.

### Saving and restarting
`box.figures()` returns all that has to outlast a power cut: the five accounts, the cashbox total, the lock, and the tubes, including which are jammed or suspect.

```stet
import io
import json { Json }
import library/coinbox { CoinBox, Currency, Figures, Settings }

data Saved { figures: Figures }
Saved is Json { is_saved = true }

fn save(box: CoinBox) { io.save("figures.json", json.encode(Saved { figures: box.figures() })) }

// Use this in place of CoinBox.new, except on the first day.
fn restart(currency: Currency, settings: Settings) -> CoinBox {
  saved = json.decode<Saved>(io.read("figures.json"))
  CoinBox.restart(currency, saved.figures, settings)
}
```

**Save after every call that reports an event, and after each of the attendant's calls.** Take the figures once the call has returned. If writing them is slow, leave that to another task, so that the ticks stay steady. Hand over a printout or repay a debt only once it's saved, since a cut loses whatever wasn't.

`restart` fails with `:unbalanced` if the accounts don't balance, or else with `:cashbox_over_accepted` if the cashbox is more than was accepted. It reports and moves nothing, so set the gate and the sorter as for a new box. It forgets blocked coils and any coin that was due. What was left of a payout, or was paid toward a charge, is now ordinary credit, so open the charge again. An attendant [should then check the tubes](#after-a-power-cut).

## Calling the box
| Call | What it does |
|-|-|
| `tick(reading)` | Takes one reading of the sensors, and moves the gate, the sorter and the tubes. It never waits. |
| `open_charge(price)` | Opens a charge. If the credit covers the price already, it's just `sell`. While one is open, another charge, `sell` and `restock` fail with `:charge_open`. |
| `change_price(price)` | Gives the open charge a new price. |
| `charge`, `amount_due()`, `acceptable_coins()` | Show the open charge's price, how much is due, and which denominations would pass, in the currency's order. With nothing due, the last two are 0 and empty. |
| `sell(price)` | Takes the price from the credit, and pays all the rest as change. |
| `refund()` | Calls off any charge, and pays back the credit. |
| `can_pay(amount)` | Says whether the tubes could pay exactly that, as for an "exact money only" sign. |
| `books`, `tubes`, `cashbox`, `is_locked`, `is_busy()`, `are_coils_blocked()` | Show the accounts, the stock and the box's state. |
| `restock(tube, count)`, `empty_cashbox()`, `repay(amount)`, `cancel_credit(amount)`, `unlock()` | Record what an attendant did. |

### Which coins are taken
The gate opens for a recognized coin exactly when all of these hold:
- The box is idle and unlocked, and the exit sensor is clear.
- Anything that was turned away has had time to reach the gate, and any stray has had time to land.
- The gate can open in time, at the fastest steady speed that the coin's readings allow.
- If a charge is open, the coin passes *the charge's test*, or else comes back as `:no_exact_change`. The test counts the coin as credited, and as being where it would be sent. If the credit would then cover the price, the working tubes must hold the exact change. If not, they must be able to refund the whole credit exactly.
- If no charge is open, none has ended while the coin was over the coils, and `needs_charge` is off in the `Settings`. Otherwise it comes back as `:no_charge_open`.

If something follows the coin closely, the gate shuts again, and both may come back.

**A charge has no time limit, and it may be that no coin passes its test,** even after a new price that was allowed. So if money is due and `acceptable_coins()` is empty, offer a refund or another price, and always give visitors a way to ask for a refund.

### Changing the price
If a visitor adds or drops a page, call `change_price`. The price may go up or down or stay the same, any number of times. It then counts for what's due and for the charge's test. The call works up to the moment of the sale, even while a coin is *on its way in*, which is from when the gate opens for it. That coin counts toward the new price, and any sale waits for it.

The call fails with `:locked`, or else `:no_charge_open`, or else with `:no_exact_change` if the new price would leave the visitor worse off in either of these ways:
- The credit covers it, and the working tubes don't hold the exact change. A coin that's due may never come, so the box asks that both with it and without it.
- A coin on its way in covers the old price but not the new, and the credit with that coin couldn't be refunded.

Neither counts where the old price was covered and its change has already gone. The call then succeeds, but the charge may still be called off.

**After a refusal, the charge may still be sold at its old price.** So show and print the new job only if the call succeeds. After `:no_exact_change`, you can try again after the next report, or offer the old job or a refund.

### When a visitor can be left owed
A jam, a spill or a suspect tube can take away coins that a payout needs. If a charge's change has gone by the time of its sale, even on that very tick, the box calls the charge off and starts a refund, which may fall short too.

Even with no such trouble, the tubes may be unable to refund these two kinds of credit:
- **A coin that's taken with no charge open isn't tested.** A sale doesn't wait for a coin that hasn't reached the coils, so this can also happen just after a price drops. To prevent it, set `needs_charge: true`.
- **A charge's credit outlasts locking or a restart, but the charge doesn't.** If that credit had covered the price, only its change was tested.

## Attending a box
### A coin that's pulled back
A passage outward locks the box, and calls off any charge. The coin keeps its credit, even after `unlock`, so the attendant should:
1. Call `empty_cashbox`, and compare its answer with what's really there. Count the tubes too, and `restock` any that's short.
2. Call `cancel_credit(amount)` for the credit that has no coin behind it. That fails with `:not_locked`, or else `:busy`, or else `:cashbox_not_empty`, or else `:more_than_credit`.
3. Call `unlock`.

### Tubes that are out of use
A *jammed* tube has failed to give a coin, and a *suspect* one may hold a wrong coin. The box reports `:jammed(tube)` or `:suspect(tube)`, and `tubes` shows `is_jammed` or `is_suspect`. Clear the jam or take out the wrong coins, count the rest and call `restock`.

### Blocked coils
A lodged scrap of metal, or a resting level that has drifted, makes every coin come back. The box reports `:coils_blocked` after `blocked_ticks`, which is 20,000 unless its `Settings` say otherwise. Charges, sales and refunds aren't refused meanwhile.

### After a power cut
**Check the tubes for jams, count them and call `restock`,** since the saved figures can miss three things:
- A coin that was on its way in may not have landed where it was counted, or may have been kept with no credit, debt or report.
- A coin that was on its way out may have fallen, and still be counted in its tube and in the credit. A refund then pays it again.
- A jam that hadn't been reported yet is forgotten. That tube may be pushed again, which could free two coins.

### What the sensors can miss
The exit sensor's beams can't tell which coin passed. They can read two coins as one, if those are closer together than the beams are, or miss both.

**The box can keep a good coin and record no debt.** A coin that's reported as `:unconfirmed` may have come back, be stuck inside, or have passed unseen. If it passes later, it's a stray, and goes wherever the sorter leads. The books count neither.

**A wrong coin can land in a working tube with no report, and be paid as change.** That happens if it's read as one with a good coin. A stuck coin can also pass in place of one that's due, and earn its credit, while the good coin comes back or follows only after the sorter has gone back.

## The simulator
To try a stray, call `machine.loosen(piece)`. The simulator panics at any slip in sorting, unless you make it with `Machine.new(tubes, is_lenient: true)`. It then lets off a wrong or overfull tube, and a sorter that's late or moves on a coin, from `loosen` until its track is empty. Pushing a tube that holds a wrong coin always panics.

## Speed
A tick takes about 4 ns on average, but planning change costs more, and grows with the amount divided by the coins' common divisor. A plan is made for each coin that's paid or judged for a charge, and for a sale. These times were measured on one x86-64 core, with full tubes (see bench/main.stet). All but the first are for plans that pay all that the tubes hold.

| Work | The simulator's currency | Six tubes of coins near 65,535 |
|-|-|-|
| A plan for change of up to 100 | 0.13 µs | |
| The largest plan | 9 µs | 47 to 114 ms, and 88 MB |
| The slowest tick | 11 µs, of the 100 that a tick has | 68 to 108 ms |
| `change_price`, with two plans | 20 to 29 µs | 147 to 179 ms |
| `acceptable_coins` | 60 µs | half a second |

- **A charge's plan is made before the gate is told to open.** If yours can take longer than a tick, add that time to `gate_ticks`.
- **No tick runs during `change_price`.** If yours can take longer than a tick, a coin that's rolling then may be misread, or pass the exit sensor unseen. It plans only if the credit, with any coin that's due, covers the old price or the new. It then usually makes one or two plans, and four at most.
- **`acceptable_coins` makes a plan for each denomination,** and allocates its list. Call it when a charge opens and after a report, and not on every tick.

## Upgrading from an older copy
- **Teach again any saved denomination whose `dip` is none.** The dip is how far the front coil's level sinks in the middle of a coin, and it's what gives a washer away however it's paused or slowed. A denomination without one still takes its coins, but may also take such a washer. Teach them all on a `Currency.new()`, and save those.
- **If `stet check` stops with `old-bytes`,** your program ran `stet accept` with a copy that let a saved tube lack a field. Run the `stet accept` command that it prints with `Saved:lost`. That gives up only Stet's record of the old type, and whole figures still load.
