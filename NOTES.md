# Notes

## Open questions
- **Should a coin be turned away if it couldn't be refunded?** Today it's accepted, so that exact money works when the tubes are empty. If the visitor then asks for a refund, what the tubes can't pay becomes a debt.
- **Must the books outlast a power cut?** The spec doesn't say, and the package stores nothing. It reports each amount as it moves, so the program that imports it can keep them.

## Rules that must always hold
1. I get credit only for a coin that matches exactly one denomination and then passes the exit sensor going inward. I get its value, once.
2. No money goes missing: what was accepted equals sales, change, remaining credit and recorded debts.
3. I'm not sold anything unless my credit covers it and the tubes hold my exact change. If they do, I'm not refused for want of change.
4. The box never tries to pay me more than my credit. If a tube jams, I get as much as the other tubes can pay, and the rest is recorded as owed to me.
5. The gate opens only in time for the coin that was recognized. A coin that gets no credit comes back to me.
6. Every amount that's taken, returned or owed is reported.
