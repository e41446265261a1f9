# Notes

## Open questions
- **Should learning also refuse a window that covers the middle of a known one?** Rule 9 holds only if more than half of the drops match, since smaller overlaps are to be learned. A known coin that's flicked in at over 2 m/s is measured so coarsely that half of its drops can miss. In the simulator, 6 of 650 slips at 0 to 3 m/s were still learned, and could make every ordinary drop of that coin ambiguous. Refusing would catch those, but also some real look-alikes.
- **Should the sorter wait for a stray to land?** Today it goes back when the credited coin's time is up, even if a stray is in it then, as happens in the simulator when a 2 comes loose 60 ms after a 20 goes in. If that could harm a real sorter, the box could start the wait again at each stray, and stay busy for longer.

## Rules that must always hold
1. I get credit only for a coin that matches exactly one denomination and then passes the exit sensor going inward. I get its value, once.
2. No money goes missing: what was accepted equals sales, change, remaining credit and recorded debts.
3. I'm not sold anything unless my credit covers it and the tubes hold my exact change. If they do, I'm not refused for want of change.
4. The box never tries to pay me more than my credit. If a tube jams, I get as much as the other tubes can pay, and the rest is recorded as owed to me.
5. The gate opens only in time for the coin that was recognized. A coin that gets no credit comes back to me, and if the box can't be sure that it did, it says so.
6. Every amount that's taken, returned or owed is reported.
7. I'm never paid from a tube that a stray was seen heading for, until it has been restocked.
8. A box that's started from an earlier one's figures owes me just what that one did, and its books balance.
9. Teaching a coin that the box already knows doesn't spoil the currency. The first open question has the limit of that.

## Other rules
- A sale ends the visit: all the credit that's left is paid as change, the largest coins first. A price of 0 is allowed.
- One coin moves at a time. While one is on its way in or out, other coins come back, and sales, refunds, restocking and emptying the cashbox are refused as busy.
- A good coin also comes back if it may be too fast for the gate, if it closely follows a stray or a coin that was turned away, or if the exit sensor is blocked. If something closely follows it, the gate shuts and it may come back too.
- A coin that's admitted but isn't seen to pass in time earns nothing, and is reported with its value. It may have come back, or be stuck inside. If it passes later, it's a stray, which isn't counted and goes wherever the sorter leads. If another coin is due then, it's taken for that one.
- A stray that passes while the sorter leads to a tube, up to and including the tick on which it's sent back, makes that tube suspect. The tube is reported once, right after the stray. Its count and the credit stay, and the box doesn't lock.
- Anything that passes the exit sensor outward locks the box, however fast it goes, as long as two readings show its direction. A pull that only one reading sees doesn't. A locked box takes no coins and starts no sales or refunds until an attendant unlocks it. The credit stays, and a payout that has begun is finished.
- A good coin is accepted even if the tubes couldn't refund it. If the visitor then asks for a refund, what the tubes can't pay becomes a debt.
- A coin goes to the first tube of its value that has room and isn't jammed or suspect, or else to the cashbox.
- A tube that gives no coin in time is jammed, and neither pays nor takes coins until it's restocked. The sale stands. A coin that falls after that is reported as the library's loss, and reduces neither the change nor a debt.
- A coin that falls unasked from a working tube is the library's loss too. If a payout needed it, what the tubes then can't pay becomes a debt.
- A reading that names no real tube is the caller's mistake, and `tick` panics.
- Debts are kept as one total, and each is reported when it arises. They're repaid by hand, never from the tubes, and then count as change, as refunds do.
- No two denominations have the same value. Their windows may overlap, and a coin in the overlap comes back.
- Learning is refused if a drop is unreadable, or if a feature varies among the drops by more than 15%. The caller can change that limit.
- Learning is also refused if more than half of the drops match one known denomination, and names the earliest such one. The other refusals come first. Adding a saved denomination has no such check.
