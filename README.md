# coinbox
A driver for the coin mechanism of a library's print station. It learns a currency from sample drops, recognizes each coin before it reaches the gate, confirms its passage and routes it to a change tube or the cashbox. If it's told the price first, it returns any coin that it couldn't settle. It pays change, replans around jams, and reports every amount taken, returned or owed. A simulated mechanism and an invented currency come with it.

    slot -> two coils -> gate -> exit sensor -> sorter -> tubes or cashbox
                           |                                |
                           +---------> return cup <---------+

## A first program
Add the package with `stet add PATH/TO/THIS/FOLDER library/coinbox`.

```stet
import library/coinbox { CoinBox, Event, Journal, Mechanism, Tube }
import library/coinbox/simulator { Machine }

type Printed {}

Printed is Journal {
  fn record(self, event: Event) { Console.print("{event}") }
}

fn run_for_a_second(edit box: CoinBox, edit machine: Machine) {
  for _ in 0..simulator.ticks_per_second {
    reading = machine.step()
    with Mechanism = edit machine, Journal = (Printed {}) { box.tick(reading) }
  }
}

fn main() {
  tubes = [Tube { value: 5, capacity: 50, count: 9 }, Tube { value: 2, capacity: 50, count: 9 }]
  var box = CoinBox.new(simulator.learn_currency(), tubes, simulator.settings)
  var machine = Machine.new(tubes)

  // This fails if the box is locked or busy, or has a charge open already.
  with Mechanism = edit machine, Journal = (Printed {}) { box.open_charge(14) }
  coins = box.acceptable_coins()
  Console.print("Please pay {box.amount_due()}, with any of {coins}.")

  machine.insert(:tome)  // It's worth 100, and comes back, since the tubes can't pay 86.
  run_for_a_second(edit box, edit machine)

  machine.insert(:quill)  // It's worth 20, so the box reports :sold(14), and pays 2, 2 and 2.
  run_for_a_second(edit box, edit machine)
}
```

demo/main.stet is a longer one that takes coins before it knows the price, with a washer, a refused sale and a jam.

| Call | What it does |
|-|-|
| `tick(reading)` | Takes one reading of the sensors, and moves the gate, the sorter and the tubes. It never waits, though it plans change for each coin of a charge or a payout (see Speed). |
| `open_charge(price)` | Opens a charge, which the box sees through, or fails with the reason. If the credit covers the price already, it's just `sell`. |
| `change_price(price)` | Gives the open charge a new price and keeps the credit, or fails with the reason. |
| `charge`, `amount_due()`, `acceptable_coins()` | Show the open charge's price, how much is due, and which denominations would pass, in the currency's order. With nothing due, the last two are 0 and empty. |
| `sell(price)` | Takes the price from the credit and pays the rest as change, or fails with the reason. |
| `refund()` | Calls off any charge, and pays back the credit. What the tubes can't pay becomes a debt. |
| `can_pay(amount)` | Says whether the tubes could pay exactly that, as for an "exact money only" sign. |
| `books`, `tubes`, `cashbox`, `is_locked`, `is_busy()`, `are_coils_blocked()` | Show the accounts, the stock and the box's state. |
| `restock(tube, count)`, `empty_cashbox()`, `repay(amount)`, `cancel_credit(amount)`, `unlock()` | Record what an attendant did. |
| `figures()`, `CoinBox.restart(currency, figures, settings)` | Show what has to outlast a power cut, and start a box from it. |

## Charges
While a charge is open, the box judges each good coin as if it were already credited, and counted where it would be sent. If the credit would then cover the price, the working tubes must hold the exact change. If not, they must be able to refund the whole credit exactly. A coin that fails comes back as `:returned(value, :no_exact_change)`. Meanwhile another charge, `sell` and `restock` fail with `:charge_open`.

A charge ends with one of two reports:
- `:sold(price)`, on the tick that the sorter is sent back behind the coin that covers it, or as below after a change of price. The change follows. **Wait for this report before you print,** since a charge with nothing due can still be called off.
- `:called_off(price)`, if you call `refund`, if the box locks, or if the exact change has gone by the time of the sale. In that last case the box starts the refund itself. After locking, the credit stays.

A charge has no time limit, and it may be that no coin would pass, so give visitors a way to ask for a refund.

A good coin that's over the coils when a charge is sold or called off comes back as `:returned(value, :no_charge_open)`. If a new charge is open by the time that it's judged, that charge's test applies instead.

With no charge open, the box takes any other good coin, and a refund can leave a debt. To take coins only toward a charge, set `needs_charge: true` in its `Settings`. A good coin then comes back as `:no_charge_open`.

### Changing the price
If a visitor adds or drops a page, call `change_price(price)`. The price may go up or down, any number of times, and may be 0. The box reports `:price_changed(old, new)`, even if they're the same, and the credit stays. If the box is idle and the credit covers the new price, `:sold(price)` comes right after.

It also works while a coin is on its way in, up to the moment of the sale. That coin counts toward the new price, and any sale waits for it: until the sorter is sent back, or until right after `:unconfirmed`, if its time to pass runs out.

**A coin counts as on its way in only once the gate has opened for it.** A sale doesn't wait for one that's still in the slot or over the coils. One that's over the coils comes back, but one that hadn't reached them may be taken with no charge open, and refunding it can leave a debt. `needs_charge` prevents that.

It fails with `:locked`, or else `:no_charge_open`, or else with `:no_exact_change` if the new price would leave the visitor worse off:
- The credit covers it, and the working tubes don't hold the exact change. A coin that's due at the exit sensor may never come, so the box asks that both with it and without it.
- A coin on its way in covers the old price but not the new, and the credit with that coin couldn't be refunded.

Neither counts where the old price was covered and its change has already gone.

**A refused change reports nothing, and the charge may still be sold at its old price.** So show and print the new job only if the call succeeds. After `:no_exact_change`, you can try again after the next report, or offer the old job or a refund.

A new price that's allowed can still leave no coin passing. So look at `acceptable_coins()` again, and offer a refund or another price if money is due and it's empty.

## A coin that's pulled back
A passage outward locks the box. The coin keeps its credit, even after `unlock`, so the attendant should:
1. Call `empty_cashbox`, and compare its answer with what's really there. Count the tubes too, and `restock` any that's short.
2. Call `cancel_credit(amount)` for the credit that has no coin behind it. That comes off the credit and the money accepted, and is reported as `:credit_cancelled(amount)`.
3. Call `unlock`.

`cancel_credit` fails with `:not_locked`, or else `:busy`, or else `:cashbox_not_empty`, or else `:more_than_credit`. It then changes and reports nothing.

## Blocked coils
A lodged scrap of metal, or a resting level that has drifted, makes every coin come back. When something has been over the coils for 20,000 ticks in a row, the box reports `:coils_blocked`, once. To choose another time, set `blocked_ticks` in its `Settings`. Until they clear, `are_coils_blocked()` is true and `acceptable_coins()` is empty. Their clearing is reported as one `:returned(none, :unreadable)`. Blocked coils refuse no charge, sale or refund, and aren't among the saved figures.

## Tubes that are out of use
A tube is *jammed* if it gives no coin in time. It's *suspect* if a stray passes the exit sensor while the sorter leads to it, since it may then hold a wrong coin. The box reports `:jammed(tube)` or `:suspect(tube)`, and `tubes` shows `is_jammed` or `is_suspect`. Such a tube isn't working: it neither pays nor takes coins, and doesn't count toward exact change. The attendant clears the jam or takes out the wrong coins, counts the rest and calls `restock`.

The beams can't show every swap. Two coins that are closer together than the two beams are read as one, or a stuck coin may pass in place of an admitted one that comes back, or that follows only after the sorter has gone back. A wrong coin can then land in a tube that stays in use, and be paid as change.

To try a stray in the simulator, call `machine.loosen(piece)`. The simulator panics at any slip in sorting, unless you make it with `Machine.new(tubes, is_lenient: true)`. It then lets off a wrong or overfull tube, and a sorter that's late or moves on a coin, from `loosen` until its track is empty. Pushing a tube that holds a wrong coin always panics.

## After a power cut
The package stores nothing, so your program has to save `box.figures()`. That's a record of plain values: the five accounts, the cashbox total, the lock, and the tubes, including which are jammed or suspect.

**Save after every call that reports an event, and after `restock`, `empty_cashbox` and `unlock`,** which report nothing. Take the figures once the call has returned. If writing them is slow, leave that to another task, so that the ticks stay steady. Hand over a printout or repay a debt only once it's saved, since a cut loses whatever wasn't.

```stet
import io
import json { Json }
import library/coinbox { CoinBox, Currency, Figures, Settings }

data Saved { figures: Figures }
Saved is Json { is_saved = true }

fn save(box: CoinBox) { io.save("figures.json", json.encode(Saved { figures: box.figures() })) }

// Use this in place of CoinBox.new, except on the first day.
fn restart(currency: Currency, settings: Settings) -> CoinBox {
  saved = json.decode<Saved>(io.read("figures.json"))
  CoinBox.restart(currency, saved.figures, settings)
}
```

Saved figures that have lost any field, including one of a tube's, are refused as they're read. Here `json.decode` fails, and names the field.

If your program ran `stet accept` with an older copy of this package, which let a saved tube lack a field, `stet check` stops with `old-bytes`. Run the `stet accept` command that it prints with `Saved:lost`. That gives up only Stet's record of the old type, and whole figures still load.

`restart` fails with `:unbalanced` if the accounts don't balance, or else with `:cashbox_over_accepted` if the cashbox is more than was accepted. The box starts idle, and reports and moves nothing, so shut the gate and set the sorter to the cashbox yourself, as for a fresh box. A payout that was cut off isn't resumed: what's left of it is credit. Nor is a charge, though its credit stays, so open it again.

A coin that was moving at the cut may be miscounted. One on its way in may earn nothing, or not land where it was counted. One on its way out may fall, and still be counted in its tube and in the credit. A jam that hadn't been reported yet is forgotten. **So after a power cut, an attendant should check the tubes for jams and count them,** and call `restock`.

## With your own mechanism
**The mechanism has to have a string cutter or a one-way flap.** Without one, a coin on a string can earn credit, be refunded from the tubes and then be pulled out. The box locks only after that, and not at all for a pull that only one reading sees.

**The sorter has to bear moving on a stray.** It's sent back when the credited coin's time is up, even if another coin is in it then.

**The exit sensor's beams must miss a coin's hole.** Otherwise the coin may be read as a coin and a stray, and its tube turns suspect.

**Nothing may linger between the coils and the gate,** where the box can't see it. A fake that's kept there for longer than `approach_ticks` can go in ahead of a good coin, and earn that coin's credit.

1. Provide the `Mechanism` port and measure its `Settings`. Both are in mechanism.stet.
2. Record the coils while eight or more coins of one denomination roll past the shut gate, from as gently to as briskly as visitors will put them in, and call `currency.learn(value, drops, settings.threshold)` on a `Currency.new()`. Do that for each denomination. If more than half of the drops match one that's already known, it fails with `:looks_like` and that coin's value. A smaller overlap is learned, and a known coin that's flicked in very fast can pass for one, so try each coin afterward. To skip teaching next time, keep `currency.denominations` and `add` them.
3. Provide the `Journal` port, whose events are in journal.stet. The package saves nothing itself.
4. Call `tick` at a steady rate, such as the simulator's 10,000 times a second. One task owns the box, and makes its other calls between ticks.

**Teach again any saved denomination whose `dip` is none.** The dip is how far the front coil's level sinks in the middle of a coin, and it's what gives a washer away however it's paused or slowed. A denomination that was saved without one still loads and takes its coins, but may also take such a washer. Teach them all on a `Currency.new()`, and save those.

A coin's value can be up to 65,535, and a tube can hold up to 255 coins.

## Speed
bench/main.stet measured these on one x86-64 core. A tick takes about 4 ns on average. Planning change of up to 100 from six full tubes takes about 0.13 µs, and planning to pay all that they hold takes 9 µs. A plan is made for each coin that's paid or judged for a charge, and for a charge's sale. Its cost grows with the amount divided by the coins' common divisor. At the limits, with six full tubes of coins near 65,535, it takes 47 to 114 ms from run to run, and needs 88 MB.

The slowest tick is one that plans for all that the tubes hold. With the simulator's currency and a tube of 255 of each coin, it takes 11 µs of the 100 that a tick has. At the limits it takes 68 to 108 ms. **A charge's plan is made before the gate is told to open,** so if yours can take longer than a tick, add that time to `gate_ticks`. `acceptable_coins` makes a plan for each denomination, which comes to about 60 µs and half a second in those two cases, and allocates its list. So call it when a charge opens and after a report, and not on every tick.

`change_price` plans only if the credit, with any coin that's due, covers the old price or the new. It then usually makes one or two plans, and four at most. With two, it takes 20 to 29 µs and 147 to 179 ms in the same two cases. No tick runs meanwhile, so if yours can take longer than a tick, a coin that's rolling then may be misread, or pass the exit sensor unseen.

## What's proved
The proofs are about what the box is told by its sensors and settings, and what it tells the two ports. They can't say that the hardware obeys, or that a tube holds what the box has counted. They assume that your providers don't call the two ports themselves. Three more limits apply to every rule:
- A passage is what the exit sensor's beams show. They can't tell which coin passed, and can read two close coins as one, or miss both. So a stray can earn another coin's credit, or go unreported.
- A rule that spans several calls is proved a call at a time: each keeps what the next one needs.
- Only the figures outlast a restart. An open charge, or a coin that's due at the exit sensor, is dropped with no report.

Within those limits, these rules are proved:

- **Books.** Money accepted always equals sales, change, remaining credit and recorded debts. The events that a call reports add up to what it changed in the books. Only credited coins count as accepted, so the books leave out any stray or unconfirmed coin that the box has kept.
- **Cancelling credit.** It's refused for just the reasons under [A coin that's pulled back](#a-coin-thats-pulled-back), in that order, and then changes and reports nothing. Otherwise it's reported once, takes just that amount off the credit and the money accepted, and changes nothing else.
- **Credit.** A coin is admitted, by opening the gate, only if its features match exactly one denomination. It earns its value, once, exactly when something passes the exit sensor inward while it's due there. No two denominations have the same value.
- **The gate.** It's open only while an admitted coin is due, for `passage_ticks` at most, and never while something is over the coils. It opens for a recognized coin exactly when all of these hold:
  - The box is idle and unlocked, and the exit sensor is clear.
  - Anything that was turned away has had time to reach the gate, and any stray has had time to land.
  - The coin passes the test under [Charges](#charges) or, if no charge is open, `needs_charge` is off and no charge has ended while the coin was over the coils.
  - The gate can open in time, at the fastest steady speed that the coin's readings allow.
- **Reports.** Whatever leaves the coils is reported once, as credited, returned or unconfirmed. Coins that are over the coils together get one report. An admitted coin that gets no credit is reported as unconfirmed, with its value. A stray, a tube that becomes suspect, a passage outward, a jam and a coin that falls unasked are reported when they happen, and on no other tick.
- **Blocked coils.** They show as blocked exactly while something has been over them for `blocked_ticks` in a row. That's reported once, on the tick that it begins, and their clearing is reported as one unreadable return.
- **Routing.** A credited coin is counted in just one place, which is where the sorter is told to send it: the first working tube of its value that has room, or else the cashbox. After `sorter_ticks`, the sorter goes back to the cashbox. Nothing else changes those counts, except a coin that falls, `restock` and `empty_cashbox`.
- **Suspect tubes.** A tube becomes suspect exactly when a stray passes while the sorter is told to lead to it, and only `restock` clears that.
- **Sales.** `sell` goes ahead exactly when the box is idle and unlocked, no charge is open, the credit covers the price, and some choice of coins in the working tubes makes the exact change. A refused sale moves no money.
- **Opening a charge.** It's refused exactly when the box is locked, is busy or has one open, or when the credit covers the price and the exact change isn't there. After that, only `change_price` changes its price.
- **Paying toward a charge.** `amount_due` is what the credit lacks. While money is due, `acceptable_coins` lists just the denominations that pass the charge's test, or none if the coils are blocked. A coin that passes that test is never returned for want of change.
- **Ending a charge.** Its end is reported once, as sold or as called off, with the last price that it was given. A tick ends a charge that the credit covers when the sorter goes back, or when an admitted coin's time runs out. It's then sold if the box hasn't locked and the tubes hold the exact change, and no other tick sells it. Only a refund, locking or want of that change calls a charge off. A coin that's over the coils when a charge is sold or called off is admitted only under a new charge, which stays open for as long as that coin is due.
- **Changing the price.** It's refused for just the reasons under [Changing the price](#changing-the-price), and then reports nothing and leaves the price, the books and the tubes as they were. Otherwise it's reported once, with both prices, and it makes the sale exactly when the box is idle and the credit covers the new price. The credit changes only by that sale. The call never calls a charge off. If the credit covers the new price, the tubes hold its change, unless the old price was covered too and its change had already gone.
- **No debt from a charge.** Once a coin has been credited toward a charge, neither its sale nor the refund that calls it off leaves a debt, however its price is changed. That holds unless a tube jams, a coin spills or a stray heads for a tube after the gate has opened for that coin. It doesn't cover credit that's left after locking or a restart, or a coin that reaches the coils after the charge has ended.
- **Paying.** A tube is pushed only if it has a coin, isn't jammed or suspect, and its coin is worth no more than the credit. Each coin gets exactly one push, after the one before it has fallen or been given up on. That coin counts as paid only when it's seen to fall, and the tube counts as jammed just when it doesn't fall in time. When a payout ends, all the credit has been paid or recorded as owed.
- **Debts.** A sale leaves no debt unless a tube jams or spills a coin. A refund, or the rest of a payout after a jam, pays the most that any choice of coins in the working tubes could, unless there's a later jam or spill. Only the remainder is owed.
- **Locking.** The box locks exactly when the beams show a passage that ends further out than it began, and only `unlock` unlocks it. Meanwhile it opens the gate for nothing, gives no credit, and refuses charges, sales and refunds. A payout that has begun pays as much as it would have.
- **Restarts.** A box that's started from another's figures has the same books, cashbox total, lock and tubes, is idle and has no charge. Figures are refused exactly when the accounts don't balance or the cashbox is more than was accepted. A box's own are never refused, and adding up the accounts can't panic. Only `restock`, `empty_cashbox` and `unlock` change the figures without reporting an event. Saving them is your program's job.
- **Learning.** Nothing is learned from drops of which more than half match one known denomination. A refusal for that reason is given only then, and names the earliest such denomination. Any refusal leaves the currency as it was.
- **Running.** `tick`, `open_charge`, `change_price`, `sell` and `refund` allocate no memory, and neither hang nor panic, unless your providers do. They do panic if a reading names a tube that doesn't exist, or if the takings, with any coin that's due, outgrow an Int.

## What's only tested
- Measuring a coin's features and speed, and telling whether its trace is readable. These are compared with plain versions, and the width and the gate's timing with coins whose true size and position are known.
- That no pause or change of speed over the coils gets one of the simulator's fakes taken, or a good coin taken for another, and that coins which roll freely are taken. Those tests send one piece at a time.
- The windows that learning makes, its other refusals and their order, and that good drops are learned.
- That the largest coins are paid first, which is compared with every way to pay.
- Which reason is given for a returned coin or a refused restock, and that a suspect tube's report comes just once, right after its stray's.
- That a charge is reported as called off right after the passage outward, or before its refund pays anything, and as sold right after its new price or an unconfirmed coin.
- That moving coins end up where the commands should send them: the gate is open when a coin arrives, fakes come back even when they're close to a good coin, each coin lands where the box counts it, and a stray isn't sent to the tube of a coin that's admitted after it. Generated days in the simulator compare the books with where the coins really are. No real hardware has been tried.
- That the figures read back from JSON as they were written, that they're refused if they lack a field, and that older figures and denominations still load.
- That setting up a box, learning and the attendant's calls don't panic. Their indexes and sums are checked at run time, and restocking a tube that doesn't exist panics.
