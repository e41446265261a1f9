# Notes

## Rules that must always hold
1. I get credit only for a coin that matches exactly one denomination and then passes the exit sensor going inward. I get its value, once.
2. Pausing or slowing a washer over the coils never earns me credit, once the denominations have been taught with a dip. A good coin that pauses may come back, but never earns another value.
3. The gate opens only in time for the coin that was recognized. A coin that gets no credit comes back to me, and if the box can't be sure that it did, it says so.
4. No money goes missing: what was accepted equals sales, change, remaining credit and recorded debts. Every amount that's taken, returned, owed or cancelled is reported, and the books change by just what's reported.
5. I'm not sold anything unless my credit covers it and the tubes hold my exact change. If they do, I'm not refused for want of change.
6. The box never tries to pay me more than my credit. If a tube jams, I get as much as the other tubes can pay, and the rest is recorded as owed to me.
7. I'm never paid from a tube that a stray was seen heading for, until it has been restocked.
8. A good coin that passes a charge's test isn't turned away for want of change. The test counts the coin as credited, and as being where it would be sent. The working tubes must then hold the exact change if the credit covers the price, or else exactly the whole credit.
9. Once the box has taken my coin toward a charge, I keep its credit however the price changes, and never have to put it in again. Neither the sale nor the refund that calls the charge off leaves me owed, unless a tube jams, spills or turns suspect.
10. A charge is sold at most once, at the last price that it was given, and never after it's called off.
11. A coin that's over the coils when my charge ends is never credited with no charge open.
12. A box can always be started from an earlier one's figures, even after credit was cancelled. It owes me just what that one did, and its books balance.
13. Teaching a coin that the box already knows doesn't spoil the currency, as long as more than half of the drops match it.

## Other rules
- One coin moves at a time. While one is on its way in or out, other coins come back, and charges, sales, refunds, restocking and emptying the cashbox are refused as busy.
- A charge or a sale is refused as locked, or else as busy, or else because a charge is open, before any other reason. Restocking gives the last two in the same order.
- A sale or a charge may have a price of 0.
- A coin comes back for want of exact change, or because no charge is open, only if no other reason applies.
- A coin is over the coils from the first reading that shows it, even if its charge ends on that very tick. It makes no difference whether the charge opened before the coin got there, or whether locking ended it. A sale or refund with no charge open sends no coin back.
- A good coin that stays until the coils count as blocked is unreadable. Coins that go in during a blockage come back with no report of their own.
- A stray makes a tube suspect up to and including the tick on which the sorter is sent back from it. The tube's count and the credit stay, and the box doesn't lock.
- A sale stands even if its change jams. A coin that falls unasked, or after its tube was given up on, is reported as the library's loss, and reduces neither the change nor a debt. If a payout needed it, what the tubes then can't pay becomes a debt.
- Debts are kept as one total, and each is reported when it arises. They're repaid by hand, never from the tubes, and then count as change, as refunds do.
- An attendant may cancel any amount up to the whole credit, and more than once. Cancelling 0 is reported too.
- Learning is refused if a drop is unreadable, or if a feature varies among the drops by more than 15%, a limit that the caller can change. For the dip, that's 15% of the coin's whole level. The refusal for looking like a known coin comes after all the others, and adding a saved denomination has no such check.
