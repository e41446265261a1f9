# Notes

## Open questions
**Can the real mechanism stop a fake from being held between the coils and the gate?** The ticket says that pausing a washer never earns credit, and over the coils it doesn't. But no sensor watches that stretch, so the box trusts `approach_ticks`. A fake that's held there for longer can go in when the gate opens for a good coin, and earn that coin's credit. README.md gives this as a limit.

## Rules that must always hold
1. I get credit only for a coin that matches exactly one denomination and then passes the exit sensor going inward. I get its value, once.
2. No money goes missing: what was accepted equals sales, change, remaining credit and recorded debts.
3. I'm not sold anything unless my credit covers it and the tubes hold my exact change. If they do, I'm not refused for want of change.
4. The box never tries to pay me more than my credit. If a tube jams, I get as much as the other tubes can pay, and the rest is recorded as owed to me.
5. The gate opens only in time for the coin that was recognized. A coin that gets no credit comes back to me, and if the box can't be sure that it did, it says so.
6. Every amount that's taken, returned or owed is reported.
7. I'm never paid from a tube that a stray was seen heading for, until it has been restocked.
8. A box that's started from an earlier one's figures owes me just what that one did, and its books balance.
9. Teaching a coin that the box already knows doesn't spoil the currency, as long as more than half of the drops match it.
10. Once the box has taken my coin toward a charge, neither its sale nor the refund that calls it off leaves me owed, unless a tube jams, spills or turns suspect.
11. A charge is sold at most once, at the last price that it was given, and never after it's called off.
12. A good coin that passes a charge's test isn't turned away for want of change. The test counts the coin as credited, and as being where it would be sent. The working tubes must then hold the exact change if the credit covers the price, or else exactly the whole credit.
13. I keep every coin's credit when the price changes, and never have to put it in again.
14. Pausing or slowing a washer over the coils never earns me credit, once the denominations have been taught with a dip. A good coin that pauses may come back, but never earns another value.
15. Cancelling credit takes just the amount that's reported, the books still balance, and the box can still be restarted from its figures.
16. A coin that's over the coils when my charge ends is never credited with no charge open.

## Other rules
- A sale ends the visit: all the credit that's left is paid as change, the largest coins first. A price of 0 is allowed.
- One coin moves at a time. While one is on its way in or out, other coins come back, and charges, sales, refunds, restocking and emptying the cashbox are refused as busy.
- A good coin also comes back if it may be too fast for the gate, if it closely follows a stray or a coin that was turned away, or if the exit sensor is blocked. If something closely follows it, the gate shuts and it may come back too.
- A good coin that stays until the coils count as blocked is unreadable too. Coins that go in during a blockage come back with no report of their own.
- A coin that's admitted but isn't seen to pass in time earns nothing, and is reported with its value. It may have come back, or be stuck inside. If it passes later, it's a stray, which isn't counted and goes wherever the sorter leads. If another coin is due then, it's taken for that one.
- A stray that passes while the sorter leads to a tube, up to and including the tick on which it's sent back, makes that tube suspect. The tube is reported once, right after the stray. Its count and the credit stay, and the box doesn't lock.
- The sorter goes back when the credited coin's time is up, even if a stray is in it then.
- Anything that passes the exit sensor outward locks the box, however fast it goes, as long as two readings show its direction. A pull that only one reading sees doesn't. A locked box takes no coins and starts no charges, sales or refunds until an attendant unlocks it. The credit stays unless they cancel it, and a payout that has begun is finished.
- An attendant may cancel any amount up to the whole credit, and more than once. Cancelling 0 is reported too.
- With no charge open, a good coin is accepted even if the tubes couldn't refund it. If the visitor then asks for a refund, what the tubes can't pay becomes a debt. A box that's set up to take coins only toward a charge returns the coin instead, and so does any box if a charge ended while the coin was over the coils.
- A charge is refused if the box is locked, or else busy, or else has a charge open. An open charge also refuses a sale and restocking, right after busy. If the credit already covers the price, it's an ordinary sale, and no charge opens.
- A coin that fails a charge's test comes back, and is reported with its value. That reason, and that no charge is open, come after all the others.
- A coin is over the coils from the first reading that shows it, even if its charge ends on that very tick. It makes no difference whether the charge opened before the coin got there, or whether locking ended it. A sale or refund with no charge open sends no coin back.
- An open charge can be given any new price, any number of times, even while a coin is on its way in. That's refused if the box is locked, or else has no charge open, or else for want of exact change, as below. A refused change reports nothing and leaves the charge as it was.
- A new price is reported once, with the old one, even if they're the same. It then counts for what's due, for judging coins, and in the report of the charge's end. If the box is idle and the credit covers it, the sale comes right after that report.
- A new price is refused if the credit covers it and the working tubes don't hold the exact change. A coin that's due at the exit sensor may never come, so that's asked both with it and without it. A price is also refused if a coin on its way in covers the old one but not the new, and the credit with that coin couldn't be refunded. Neither counts where the old price was covered and its change has already gone.
- Once the credit covers a charge, nothing is due and no denomination is shown as passing. The sale waits for any coin that's on its way in. It comes on the tick that the sorter is sent back or, if the coin's time to pass runs out, right after it's reported as unconfirmed. If the exact change has gone by then, even on that tick, it calls the charge off and starts a refund.
- A charge has no time limit, even if no coin would pass. A refund that isn't refused calls it off before paying anything, and locking does so right after the passage outward is reported. It's reported once, with its price.
- A charge's credit outlasts locking and a restart, but the charge doesn't, and a restart doesn't report that. It's then ordinary credit, so if it had covered the price, refunding it can leave a debt.
- A coin goes to the first tube of its value that has room and isn't jammed or suspect, or else to the cashbox.
- A tube that gives no coin in time is jammed, and neither pays nor takes coins until it's restocked. The sale stands. A coin that falls after that is reported as the library's loss, and reduces neither the change nor a debt.
- A coin that falls unasked from a working tube is the library's loss too. If a payout needed it, what the tubes then can't pay becomes a debt.
- A reading that names no real tube is the caller's mistake, and `tick` panics.
- Debts are kept as one total, and each is reported when it arises. They're repaid by hand, never from the tubes, and then count as change, as refunds do.
- No two denominations have the same value. Their windows may overlap, and a coin in the overlap comes back.
- Learning is refused if a drop is unreadable, or if a feature varies among the drops by more than 15%. For the dip, that's 15% of the coin's whole level. The caller can change that limit.
- Learning is also refused if more than half of the drops match one known denomination, and names the earliest such one. The other refusals come first. A smaller overlap is learned, even if that makes a known coin ambiguous. Adding a saved denomination has no such check.
