# Reviews

## 2027-01-08, at 438e261
**No bug found.** Some gaps can hurt a visitor, and they're listed below for the owner.

### What was tried
All of it ran from a separate program that imports the package.
- README's two examples and the demo. Saved figures that were cut short, out of range or missing a field.
- 6,000 random days in the strict simulator, with 750,000 coins and fakes at 0 to 3 m/s, often bunched, and 172,000 changes of price. They had missing, empty, full and duplicate tubes, refunds, jams, spills and restocking. The counts always matched where the coins were, and each charge ended once, at its last price. With `needs_charge` and no jams, nobody was owed.
- A change of price, and a stuck coin coming loose, at each tick of another coin's roll.
- Locking, a spill, a stuck coin and a restart during a charge, and a restart during a payout.
- 120 currencies, each taught by eight drops a coin. None took a fake or gave a wrong value, and 3 of 9,600 good coins at up to 1.5 m/s came back.
- Planning for all that full tubes of the largest coins hold. Six tubes took 82 ms, as README says, and twelve took 389 ms.

### For the owner to decide
The worst come first. They use the simulator's currency, and one tube of nine 5s unless they name others.

1. **A price that drops just as a coin goes in can leave a debt.** The charge is 75, a 20 has landed, and a 100 is rolling. For its first 90 ms, even over the coils, the box counts as idle. Changing the price to 20 then sells at once, and the 100 is taken with no charge open. Its refund pays 45 and leaves 55 owed. With `needs_charge` it comes back. The ticket says that a sale waits for a coin "on its way in", which the box takes to mean once the gate has opened. Should it wait sooner?
2. **A refused price can sell the old job.** The charge is 30, and the gate has opened for a 50. A change to 75 fails with `:no_exact_change`, and 30 is sold a moment later. Likewise with two 20s toward 45: a change to 33 fails, and one more 5 sells 45. The ticket lists no such refusal. This is the open question in NOTES.md.
3. **A price that's allowed can be a dead end.** Two 20s are in toward 45, and the price is changed to 41. All five coins then come back, so the visitor can't pay unless the price changes again. Only an empty `acceptable_coins()` warns the station.
4. **A wrong coin can enter a working tube, with no report.** Add a tube for 20s, put in a 20, and loosen a 2 from 99.5 to 180 ms later. The only report is `:credited(20)`. Both land in that tube, and a refund pushes it, at which the simulator panics. The coins needn't touch: it's enough that they're closer than the two beams. From 45.1 to 55.7 ms, the 2 lands there and earns 20, and the real 20 comes back.
5. **The box can keep a good coin and record no debt.** A 20 that sticks behind the gate for 0.3 s gives `:unconfirmed(20)` and `:stray_coin`, and ends in the cashbox. If the 2 in gap 4 is loosened at 99.4 ms, both coins end there, and no stray is reported. With no ticks for 150 ms after the gate opens, as in the slowest change of price, the 20 is also kept with just `:unconfirmed(20)`.
6. **A charge that's cut short can leave a debt.** A 100 is credited toward 75, and the box locks or restarts before the sale. A refund then leaves 55 owed. Or a 50 is credited toward 5, and a 5 spills. A change to 6 then succeeds, but the charge is called off with 10 owed.
7. **Teaching a known coin again can still spoil it.** Teach the 20 by eight drops at 0.5 m/s, and then a 25 by eight 20s at one speed between 1.9 and 3 m/s. That was learned in 6 of 220 tries, and each time 100 of 100 ordinary 20s then came back as ambiguous. With `learn_currency`'s wider range of speeds, none of 775 tries was learned.
8. **The library can lose money unnoticed.** With a tube of 50s, cut the power while 50 in change is falling: it's paid again by a refund after the restart. With a tube of 20s, refund a 20 and then pull it out so that only one reading sees it: the box doesn't lock.

Two smaller ones, which README doesn't mention:
- A saved tube that has lost its `is_suspect` field loads as working. Figures that have lost `debts` are refused.
- If the beams shine through a coin's hole, it's read as a coin and a stray, and its tube turns suspect. Only a comment in exit_sensor.stet warns the installer.
