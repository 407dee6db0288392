# Notes

## Open questions
None.

## What must always hold
1. A receipt's portions add up to its total, to the cent.
2. I never pay toward a row where my cell is blank.
3. I pay for what I had, and for that same part of the tip, to within a cent.
4. Leftover cents take turns: I don't get one while someone else who could take it has waited longer.
5. My balance is what I paid, less my portions, plus what I sent, less what I received. Nobody else's payment moves it by a cent, and all the balances add up to zero.
6. Whatever is still to pay squares everyone, in fewer payments than there are people who aren't square.
7. What I've entered isn't lost or overwritten without my being told, and rescuing my trip overwrites no file.
8. Someone else being added, renamed or removed never changes my cells, what I paid for, my payments or my balance.
9. Typing into a cell changes no other cell and no payment, apart from the rates described below.
10. A percentage tip is that percentage of the amount that I see, to a cent of the row's currency, with half a cent going up, before any conversion.
11. A file that an earlier version saved opens with the same balances and repayments, and no payments.
12. Paying a listed repayment, in whole or in part, never changes any other line.
13. The friends are in the same alphabetical order in the grid, the footer and the lines still to pay.
14. Each cell and each figure is under its own friend's name, and a key acts on the friend or the line that the cursor is on.
15. Typing a friend's whole name, as I see it, never picks someone else.
16. Two friends whose names I can tell apart never have the same heading.

## Other rules
- A character that isn't a command starts a new answer for the cursor's cell. Small letters are commands even in a column of text, so `lunch` without Enter first moves right, undoes a change and starts the answer `nch`.
- Text that's pasted onto a cell starts its answer, as if pasted into the empty question, so line breaks become spaces and those at the end are dropped. It waits for Enter, and none of it runs as commands.
- Up or Down enters a cell's answer, or a new receipt's amount, as Enter does, and then moves one row in the same column, stopping at the grid's edge. A refused answer stays open, and a currency that needs a rate asks for it on the same row. They do nothing in other questions, which include a new receipt's title and payer.
- A row whose cells don't account for its amount is marked and left out of the balances, and both pages say so. The same goes for a row with no amount or no exchange rate.
- The cents that add up are those of the home currency. A receipt's amount and tip are converted together and rounded once, with half a cent going up.
- An exact portion takes no leftover cent. So a fixed 12.50, with no tip and no conversion, never becomes 12.51.
- An amount can't be negative, so there are no refunds.
- Fixed amounts come off first, and the shares divide the rest. If nothing is left, those with shares pay nothing.
- Leftover cents take turns down the rows, so editing one row can move a cent in a later one. Among those who have had none, the one who was added first goes first, wherever their column is. Two who take a cent on the same row rejoin the line in the order that they left it.
- There's no limit on friends or receipts. An amount, a tip and a converted total are each at most 9,999,999,999.99, and a row with a larger total isn't counted. Shares are whole numbers up to 999. A rate is at most 100 million, with up to 10 places.
- Any three letters are a currency, and every currency has two decimal places. An amount or a rate is typed as digits and a decimal point. A third place in an amount is refused even if it's 0, since 1.250 may mean 1250.
- A new row gives everyone one share, and takes the payer, currency and rate of the row above. With no row above, its payer is the first name in the alphabet. A new friend is blank in the rows so far.
- A tip that's typed as a percentage, with up to two places, stays one, in its cell and in the file. It can come before the amount, and outlasts a cleared one. The footer gives its money once the row is counted. An amount or a percentage that would take the tip past its limit is refused. A tip that's typed as money stays that money, as does every tip in a file from before percentages were kept.
- A row in the home currency has a rate of 1. A row that changes currency takes the rate of the last row in that currency. A rate that's entered on a row also goes to the rows and the payments in its currency that have none.
- Changing the home currency keeps each row's and each payment's currency, and clears the other rates. If there are receipts or payments, a second question names both currencies and says so. Only `yes`, in any case, goes ahead, and any other answer or Esc closes it.
- A name that's typed has to differ from the others by more than case, spacing and invisible characters. In a file, names only have to differ by more than case. A friend can be removed only if they paid for nothing, all their cells are blank, and they sent and received no payment.
- Where I name a friend, an answer with nothing visible in it is empty, and an empty one is refused if nobody is offered. Friends in a file whose names look alike can't be named until one is renamed, but an empty answer keeps either, and Space picks either as a payer.
- Alphabetical order ignores case and accents. A space comes before any letter, and a name before a longer one that starts with it. If only accents tell two names apart, one that has none comes first. The file keeps the friends in the order that they were added.
- A friend who's added or renamed takes their place at once. If the cursor is in a friend's column, it stays with that friend. Undo and redo take it back to the friend that it was with at that change, even if it has been moved since. Removing a friend leaves it in the column that takes their place, or else the last one.
- Left, Right, Tab and End follow the columns as they're shown. So does Space on a payer, which goes from the last name round to the first.
- The grid, its payer's column and the footer cut a name to 12 columns, unless another name starts with what would be left, ignoring case, spacing, invisible characters and accents. A name that's wider than the screen is still cut to fit it.
- On a short screen the footer gives way to the cursor's row and the prompt: first its details, then its balances, and then the rest. A narrow header drops its other parts to keep the total whole.
- Undo goes back as far as the start of this run.
- The latest removal, undo, redo, confirmed change of home currency, or payment that was recorded or corrected is reported below the grid and the repayments. So is a change that drops what could have been redone. Esc in the grid clears the report, and on the repayments page it goes back to the grid.
- A change is saved within about 200 ms, before Ctrl-Z suspends the program, and at exit. While saving fails, a warning stays at the top of the screen, and Ctrl-Z suspends anyway. If it still fails at exit, the exit code is 1, unless a signal stopped the program, which then ends by that signal. A signal waits up to 5 s for the save at exit, also if it comes during that save, though yet another Ctrl-C ends it at once.
- A trip that can't be saved at exit goes to a new file, also after a signal or a closed terminal. Its name is my file's plus `.unsaved`, or else the first that's free of `.unsaved-2`, `.unsaved-3` and so on. A folder or a link takes up a name too. It has the permissions of any new file. One line says why saving failed, and names it. Only if it can't be written either is the trip printed as JSON.
- If this run has changed the trip, even by a change that was undone, the file is checked at exit. A missing one is written again. One that can't be read, or holds anything but the bytes that were saved, is left alone, and that counts as a failed save. A run that changed nothing writes nothing and says nothing.
- A file that isn't a valid trip, or that someone else has changed since it was opened, is never overwritten.
- A file from an earlier version is rewritten in the new form when a change is saved. The older program then refuses it, and leaves it alone.

## Rules for payments
- The repayments page lists what's still to pay, by payer and then by receiver, and below it the payments made, oldest first. One cursor moves through both, and Home and End go to the ends. It goes to a payment that `a` has recorded, and stays on one that's corrected.
- On a line still to pay, a paste or any character that isn't one of that page's commands starts the answer for how much was paid. That includes Space, `h` and `l`, but not `x`, which does nothing there. It waits for Enter, and Esc changes nothing. On a recorded payment, typing does nothing.
- A payment is above zero, at most a receipt's largest amount, and between two different friends. It may exceed what's owed. A line that's over that limit has to be paid in parts.
- A payment is converted once, to the nearest cent, with half a cent going up. It isn't spending, so the total, Paid, Used, the portions and the turns for leftover cents ignore it. Once there are payments, the footer's Repaid is what each friend sent less what they received.
- A payment that has no rate, or is over a receipt's limit once converted, is marked `!` and isn't counted, and both pages say so.
- A new payment is in the home currency unless another is typed. A foreign one is offered the rate of the last receipt in that currency, and needs a rate typed if there's none. A payment's rate goes nowhere else.
- In a correction, an empty answer keeps its value, even a rate that's missing. A changed currency gets its rate as a new payment does, and never keeps the old one's. Esc at any question changes nothing.
- Recording, correcting or removing a payment is one step for undo and redo. A correction that changes nothing isn't a step, and isn't reported.
- A payment from a line's payer to its receiver, worth no more than that line, shrinks or clears just that line, even if a shorter list is then possible. That list is saved with the trip, and is shown whenever it squares everyone. Otherwise, and in a trip with no payments, the list is worked out from the balances alone. So any change that moves a balance, even correcting or removing a payment, may give a new list. Retitling a row, or adding, renaming or removing a friend, leaves it alone, except that a new name may move its lines up or down.
