# Notes

## What must always hold
1. A receipt's portions add up to its total, to the cent.
2. I never pay toward a row where my cell is blank.
3. I pay for what I had, and for that same part of the tip, to within a cent.
4. Leftover cents take turns: I don't get one while someone else who could take it has waited longer.
5. My balance is what I paid, less my portions, plus what I sent, less what I received. Nobody else's payment moves it by a cent, and all the balances add up to zero.
6. Whatever is still to pay squares everyone, in fewer payments than there are people who aren't square.
7. What I've entered isn't lost or overwritten without my being told, and rescuing my trip overwrites no file.
8. Someone else being added, renamed or removed never changes my cells, what I paid for, my payments or my balance.
9. Typing into a cell changes no other cell and no payment, apart from the rates described below.
10. A percentage tip is that percentage of the amount that I see, to a cent of the row's currency, with half a cent going up, before any conversion.
11. A file that an earlier version saved opens with the same balances and repayments, and gains no payments.
12. Paying a listed repayment, in whole or in part, never changes any other line.
13. The friends are in the same alphabetical order in the grid, the footer and the lines still to pay.
14. Each cell and each figure is under its own friend's name, and a key acts on the friend or the line that the cursor is on.
15. Typing a friend's whole name, as I see it, never picks someone else.
16. Two friends whose names I can tell apart never have the same heading.

## Other rules
These are the ones that neither SPEC.md nor README.md gives.

### Amounts and rates
- The cents that add up are those of the home currency. A receipt's amount and tip are converted together. That total, like a payment, is rounded once, with half a cent going up.
- Fixed amounts come off first, and the shares divide the rest. If nothing is left, those with shares pay nothing.
- An exact portion takes no leftover cent, so a fixed 12.50 with no tip and no conversion never becomes 12.51. Editing one row can move a leftover cent in a later one.
- There's no limit on friends or receipts. An amount, a tip, a payment and a converted total are each at most 9,999,999,999.99, so a larger line has to be paid in parts. Shares are whole numbers up to 999. A rate is at most 100 million, with up to 10 places.
- Any three letters are a currency. An amount or a rate is typed as digits and a decimal point. A third place in an amount is refused even if it's 0, since 1.250 may mean 1250.
- A percentage tip has up to two places, and stays a percentage in its cell and in the file. It can come before the amount, and outlasts a cleared one. The footer gives its money once the row is counted. An amount or a percentage that would take the tip past its limit is refused.
- The home currency's rate is 1. A row that changes currency takes the rate of the last receipt in that currency. A payment that's new or changes currency is offered that rate, and needs one typed if there's none. A rate that's entered on a row also goes to the rows and the payments in its currency that have none, but a payment's rate goes nowhere else.
- Changing the home currency keeps each row's and each payment's currency, and clears the other rates. If there are receipts or payments, a second question names both currencies and says so. Only `yes`, in any case, goes ahead, and any other answer or Esc closes it.

### Typing and moving
- A paste, or a character that isn't one of the page's commands, starts the answer for the cursor's cell, or for how much was paid on its line. The answer waits for Enter, and Esc changes nothing. On a line that includes Space, `h` and `l`, but not `x`, which does nothing there. On a recorded payment, typing does nothing.
- None of a paste runs as commands. Its line breaks become spaces, and those at the end are dropped.
- Up or Down enters a cell's answer, or a new receipt's amount, as Enter does, and then moves one row in the same column, stopping at the grid's edge. A refused answer stays open, and a currency that needs a rate asks for it on the same row. They do nothing in other questions, which include a new receipt's title and payer.
- Left, Right, Tab and End follow the columns as they're shown. On the repayments page, one cursor moves through both lists, and Home and End go to the ends.
- A new row gives everyone one share, and takes the payer, currency and rate of the row above.

### Friends and their names
- A name that's typed has to differ from the others by more than case, spacing and invisible characters. In a file, names only have to differ by more than case. Friends in a file whose names look alike can't be named until one is renamed, but an empty answer keeps either, and Space picks either as a payer.
- Where I name a friend, an answer with nothing visible in it is empty, and an empty one is refused if nobody is offered.
- The grid, its payer's column and the footer cut a name to 12 columns, unless another name starts with what would be left, ignoring case, spacing, invisible characters and accents.
- A friend who's added or renamed takes their place at once, and a new one is blank in the rows so far. Undo and redo take the cursor back to the friend that it was with at that change, even if it has been moved since. Removing a friend leaves it in the column that takes their place, or else the last one.

### Payments
- The payments made are listed oldest first. The cursor goes to one that `a` has recorded, and stays on one that's corrected.
- A new payment is in the home currency unless another is typed, and may exceed what's owed. If it can't be counted, both pages say so.
- In a correction, an empty answer keeps its value, even a rate that's missing. A changed currency never keeps the old one's rate.
- Any payment from a line's payer to its receiver, worth no more than that line, counts as paying that line. The list that's left is saved with the trip, and is shown whenever the trip has payments and that list squares everyone. Otherwise the list is worked out from the balances alone.
- A payment doesn't affect the portions or the turns for leftover cents. The footer has Repaid only once there are payments, and it's what each friend sent less what they received.

### Undo and the screen
- Undo goes back as far as the start of this run. Recording, correcting or removing a payment is one step. A correction that changes nothing isn't a step, and isn't reported.
- The latest removal, undo, redo, confirmed change of home currency, or payment that was recorded or corrected is reported below the grid and the repayments. So is a change that drops what could have been redone. Esc in the grid clears the report, and on the repayments page it goes back to the grid.
- On a short screen the footer gives way to the cursor's row and the prompt: first its details, then its balances, and then the rest. A narrow header drops its other parts to keep the total whole.

### Saving
- A change is saved within about 200 ms. While saving fails, a warning stays at the top of the screen, and Ctrl-Z suspends anyway. A file that isn't a valid trip is never overwritten.
- The check at exit is made even if every change was undone, but a run that changed nothing writes nothing and says nothing. A file that can't be read, or holds anything but the bytes that were saved, is left alone, and that counts as a failed save. A signal waits up to 5 s for the save at exit, also if it comes during that save, though yet another Ctrl-C ends it at once.
- If the save at exit fails, one line says why, and names the new file. A folder or a link takes up a name for that file too, and it has the permissions of any new file. A trip that's printed instead is printed as JSON. The exit code is 1, unless a signal stopped the program, which then ends by that signal.
- The file keeps the friends in the order that they were added. One from an earlier version is rewritten in the new form when a change is saved, and the older program then refuses it and leaves it alone. Every tip in a file from before percentages were kept stays money.
