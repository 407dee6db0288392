# Reviews

## 2027-01-07, at 13718b1

I ran the built program in a terminal, and found two bugs. Both need a name with a character that can't be seen, as one that's pasted from a chat or a contact card can have. I found nothing wrong in the arithmetic or the saving.

### Bugs

**1. Typing a friend's whole name, as it's shown, credits someone else or is refused.**
- Input: in a new USD trip, paste U+200E (a left-to-right mark) followed by `Ann` as the first friend, and type `Anna` and `Ben`. The columns read Ann, Anna and Ben. Press `a`, and answer `Dinner`, `Ann` and `90`.
- Right answer: Ann paid, so Anna and Ben each pay her 30.00. The program itself takes this name for Ann: adding `Ann` is refused with "Ann is already on the trip." NOTES.md says that invisible characters and spacing don't tell typed names apart.
- What it did: it made Anna the payer, with no warning, and listed "Ann pays Anna 30.00" and "Ben pays Anna 30.00". On the repayments page, `a` with `Ben`, `Ann`, `30` and an empty currency recorded "Ben paid Anna 30.00 USD".
- It needs no paste if the difference is spacing. With the friends `Ann  Lee` (two spaces) and `Ann Leeson`, the payer `Ann Lee` became Ann Leeson.
- If no other name starts that way, the friend can't be named. With U+200E before `Fay`, the answer `Fay` gets "Nobody on the trip has that name.", both as a payer and in a payment. So does `Ann Lee` for a friend who was pasted with a no-break space. With U+200E after `Ann`, and an Anna on the trip, `Ann` gets "Several names start that way. Type more of the name."

**2. Two friends can be cut to the same heading.**
- Input: at 80 by 24, paste U+200E followed by `Christopher Lee`, and type `Christopher Long` and `Ben`. Add a receipt for 90, with the payer `Chris`.
- Right answer: both names are shown whole, as they are without the mark. NOTES.md says that a name isn't cut if another starts with what would be left. `Chris` should be refused, since it starts both.
- What it did: both columns read `Christopher…` in the grid and in the footer, and so did the payer, who was taken to be Christopher Long. The grid doesn't show whose cell or balance is whose.

### For the owner to decide
These are within the written rules, but each could hurt someone. I saw each of them happen.
- **A name that's typed without its accent can pick another friend.** With José and Joseph, the payer `Jose` is Joseph. With Émile and Eve, `E` is Eve and `Emile` is refused, though the columns' order ignores accents.
- **A number that's typed on a line still to pay is dropped.** In the grid, typing starts an answer. Here, `15`, Enter and Enter on a line for 90.00 records all 90.00. The report does give that amount.
- **Correcting a payment can replace a list that's been sent out.** With Ann -90, Ben +60, Cat -70 and Dan +100, record 40 on Ann's line and correct it to 30. The list becomes Ann pays Ben 60 and Cat pays Dan 70, and nothing says that Cat's lines have changed. Recording 30 at first leaves them alone. Paying a cent too much gives a new list too, with the line "Cat pays Ann 0.01".
- **A mistyped rate spreads, and its correction doesn't.** After a new home currency, 8.5 on one of three EUR rows went to all three. Typing 0.85 over it left the other two at 8.5, and counted.
- **Small letters are commands in any cell.** `usd` on a currency undid the amount, and `xof` removed the row. Both were reported. `xq` removes a row and quits before the report can be read, and undo doesn't outlast the run.
- **Closing the terminal hides the check at exit.** If the file was replaced since the last save, the trip is printed to a terminal that has gone, so it's lost without a word.
- **With more than 16 people who aren't square, the list may be longer than it need be.** 18 people who could settle in 12 payments were given 14.

### What else I tried
- 20 runs of 45 random steps, with receipts, tips, currencies, payments, changes to the friends, undo, redo and random small screens. After each step, the balances matched a separate model in exact fractions that read the saved file. The repayments squared them in fewer payments than people, and the columns and lines were in order.
- 50 names with accents, ligatures, punctuation and other scripts, and names with tabs, escapes and emoji. A pasted tab stays in a name, and the repayments page draws it as `�`. Function keys, modified arrows and invalid bytes changed nothing.
- Files that were cut short, empty, doubled, edited by hand, behind a link, in a missing folder, or replaced and put back while in use. Two copies on one file, the program piped into itself, four signals, a closed terminal, and SIGKILL 300 ms after a change. No change was lost without a warning, and no one else's file was overwritten.
- Six trips that a build of 9b2367f saved. They opened with the same repayments, and quitting left their bytes alone.
- 16 friends with 20,000 receipts, and 300 friends with 1,000. No step took more than 0.3 s.
