# Notes

## Open questions
- **What if a receipt's cells don't account for its amount?** SPEC.md doesn't say. The program doesn't guess who owes the difference. It marks the row, leaves all of it out of the balances, and says so on both pages. The same goes for a row with no amount or no exchange rate.
- **Which cents must add up?** Those of the home currency, in which people repay each other. A receipt's amount and tip are converted together and rounded once, with half a cent going up.
- **Who counts as "sharing" a leftover cent?** Only those whose exact portion has a fraction of a cent. So a fixed 12.50, with no tip and no conversion, never becomes 12.51.
- **Are there refunds?** Not so far: an amount can't be negative.

## What must always hold
1. A receipt's portions add up to its total, to the cent.
2. I never pay toward a row where my cell is blank.
3. I pay for what I had, and for that same part of the tip, to within a cent.
4. Leftover cents take turns: I don't get one while someone else who could take it has waited longer.
5. My balance is what I paid less my portions, and all the balances add up to zero.
6. The repayments square everyone, and there are fewer of them than there are people.
7. What I've entered isn't lost or overwritten without my being told.

## Other rules
