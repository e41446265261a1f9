# Reviews

## 2027-01-08, at 438e261
**No bug found.** Some gaps can hurt a visitor, and they're listed below for the owner.

### What was tried
All of it ran from a separate program that imports the package.
- README's two examples and the demo. Saved figures that were cut short, out of range or missing a field.
- 6,000 random days in the strict simulator, with 750,000 coins and fakes at 0 to 3 m/s, often bunched, and 172,000 changes of price. They had missing, empty, full and duplicate tubes, refunds, jams, spills and restocking. The counts always matched where the coins were, and each charge ended once, at its last price. With `needs_charge` and no jams, nobody was owed.
- A change of price, and a stuck coin coming loose, at each tick of another coin's roll.
- Locking, a spill, a stuck coin and a restart during a charge, and a restart during a payout.
- 120 currencies, each taught by eight drops a coin. None took a fake or gave a wrong value, and 3 of 9,600 good coins at up to 1.5 m/s came back.
- Planning for all that full tubes of the largest coins hold. Six tubes took 82 ms, as README says, and twelve took 389 ms.

### For the owner to decide
The worst come first. They use the simulator's currency, and one tube of nine 5s unless they name others.

1. **A price that drops just as a coin goes in can leave a debt.** The charge is 75, a 20 has landed, and a 100 is rolling. For its first 90 ms, even over the coils, the box counts as idle. Changing the price to 20 then sells at once, and the 100 is taken with no charge open. Its refund pays 45 and leaves 55 owed. With `needs_charge` it comes back. The ticket says that a sale waits for a coin "on its way in", which the box takes to mean once the gate has opened. Should it wait sooner?
2. **A refused price can sell the old job.** The charge is 30, and the gate has opened for a 50. A change to 75 fails with `:no_exact_change`, and 30 is sold a moment later. Likewise with two 20s toward 45: a change to 33 fails, and one more 5 sells 45. The ticket lists no such refusal. This is the open question in NOTES.md.
3. **A price that's allowed can be a dead end.** Two 20s are in toward 45, and the price is changed to 41. All five coins then come back, so the visitor can't pay unless the price changes again. Only an empty `acceptable_coins()` warns the station.
4. **A wrong coin can enter a working tube, with no report.** Add a tube for 20s, put in a 20, and loosen a 2 from 99.5 to 180 ms later. The only report is `:credited(20)`. Both land in that tube, and a refund pushes it, at which the simulator panics. The coins needn't touch: it's enough that they're closer than the two beams. From 45.1 to 55.7 ms, the 2 lands there and earns 20, and the real 20 comes back.
5. **The box can keep a good coin and record no debt.** A 20 that sticks behind the gate for 0.3 s gives `:unconfirmed(20)` and `:stray_coin`, and ends in the cashbox. If the 2 in gap 4 is loosened at 99.4 ms, both coins end there, and no stray is reported. With no ticks for 150 ms after the gate opens, as in the slowest change of price, the 20 is also kept with just `:unconfirmed(20)`.
6. **A charge that's cut short can leave a debt.** A 100 is credited toward 75, and the box locks or restarts before the sale. A refund then leaves 55 owed. Or a 50 is credited toward 5, and a 5 spills. A change to 6 then succeeds, but the charge is called off with 10 owed.
7. **Teaching a known coin again can still spoil it.** Teach the 20 by eight drops at 0.5 m/s, and then a 25 by eight 20s at one speed between 1.9 and 3 m/s. That was learned in 6 of 220 tries, and each time 100 of 100 ordinary 20s then came back as ambiguous. With `learn_currency`'s wider range of speeds, none of 775 tries was learned.
8. **The library can lose money unnoticed.** With a tube of 50s, cut the power while 50 in change is falling: it's paid again by a refund after the restart. With a tube of 20s, refund a 20 and then pull it out so that only one reading sees it: the box doesn't lock.

Two smaller ones, which README doesn't mention:
- A saved tube that has lost its `is_suspect` field loads as working. Figures that have lost `debts` are refused.
- If the beams shine through a coin's hole, it's read as a coin and a stray, and its tube turns suspect. Only a comment in exit_sensor.stet warns the installer.

## 2027-01-08, at 4db8b6a
**One bug found.** This review looked where the one above didn't: coins that don't roll freely, other mechanisms, faulty sensors and power cuts.

### The bug: a washer that pauses on the front coil earns 20
**Input.** Use the simulator's currency and settings, one tube of nine 5s, and `Machine.new(tubes)`.
1. Call `open_charge(10)`, and `machine.insert(:washer, 0.0)`.
2. Give the box 1,499 steps as usual.
3. Take the next reading, which is 2111 at the front coil and 0 at the rear. Give it to the box 2,000 times without stepping the machine, so that the washer stands still for 0.2 s.
4. Step and tick as usual until nothing moves.

**The right answer** is that the washer comes back and earns nothing, as it does without the pause. It's the package's own example of a fake. SPEC.md gives credit only for a coin that matches a denomination, README says that fakes come back, and trace.stet says that no feature depends on speed. Nothing tells the installer that a coin mustn't be able to pause there.

**The box reported** `:credited(20)`, `:sold(10)`, `:paid(5)` and `:paid(5)`, and no trouble. The washer ended in the cashbox, so the visitor got a printout and 10 in real coins. With no charge, a refund paid four 5s. Pauses of 0.2 and 0.23 s each earned 20 with all of 100 seeds, and those of 0.1 and 0.3 s with none.

**A thread is enough to do it,** in a copy of the simulator's track where only the slope speeds the washer up. Hold it for 0.75 to 1 s with its leading edge 2 to 5 mm past the front coil, let it out at 5 cm/s until that edge is at 30 mm, and let go. It never moves backward, so nothing locks. A washer that stopped and then rolled freely from rest was never credited. No real hardware was tried.

### What else was tried
All of it ran from a separate program that imports the package.
- 70,000 pieces that stopped over the coils, at random places for up to 0.5 s. Only the washer was credited wrongly, in 55 of its 10,213 tries.
- 20,000 pieces on other slopes, from -2 to 10 m/s². None was credited wrongly.
- Six tick rates from 500 to 10,000 a second, and six thresholds from 48 to 800, each with its own teaching and 6,000 pieces at up to 3 m/s. No fake got in, no value was wrong, and the gate was never late. Teaching was refused at 500 ticks a second, and for the 5 at a threshold of 800.
- A power cut at each tick of a coin's way in, and one during a jam.
- Saving the denominations and events as JSON. They read back the same.

### For the owner to decide
These are in addition to the gaps above, and the worst come first.

1. **A coin that's pulled back keeps its credit, and no call cancels it.** With twenty 5s in a tube, a 100 is credited and then passes outward. After `unlock`, the next refund pays all twenty. The attendant can clear it only by booking a sale that didn't happen, or by editing the saved figures.
2. **A coil that doesn't return to rest stops the box, and nothing says so.** Add 50 to every front reading, as drift or a lodged scrap of metal might, and open a charge of 30. Five 20s then come back with no report, while `is_busy()` is false and `acceptable_coins()` lists the 20. When the coil clears, there's one `:unreadable` for them all.
3. **A power cut can keep a coin and leave no record.** For a cut from 86 to 215 ms after a 20 goes in, the coin ends in the cashbox with no credit, debt or report, if the gate stays as it was until the restart. README warns that such a coin may earn nothing.
4. **A restart can forget a jam, and push that tube again.** With tubes of nine 5s and nine 2s, sell 10 from a 20 while the 5s' slide is sticky, and cut the power 0.2 s later. The figures show that tube as working. A refund pushes it again, which payout.stet says could free two coins, and the simulator panics. README says only that a moving coin may be miscounted.
