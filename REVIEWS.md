# Reviews

## 2027-01-07, at 13718b1

I ran the built program in a terminal, and found two bugs. Both need a name with a character that can't be seen, as one that's pasted from a chat or a contact card can have. I found nothing wrong in the arithmetic or the saving.

### Bugs

**1. Typing a friend's whole name, as it's shown, credits someone else or is refused.**
- Input: in a new USD trip, paste U+200E (a left-to-right mark) followed by `Ann` as the first friend, and type `Anna` and `Ben`. The columns read Ann, Anna and Ben. Press `a`, and answer `Dinner`, `Ann` and `90`.
- Right answer: Ann paid, so Anna and Ben each pay her 30.00. The program itself takes this name for Ann: adding `Ann` is refused with "Ann is already on the trip." NOTES.md says that invisible characters and spacing don't tell typed names apart.
- What it did: it made Anna the payer, with no warning, and listed "Ann pays Anna 30.00" and "Ben pays Anna 30.00". On the repayments page, `a` with `Ben`, `Ann`, `30` and an empty currency recorded "Ben paid Anna 30.00 USD".
- It needs no paste if the difference is spacing. With the friends `Ann  Lee` (two spaces) and `Ann Leeson`, the payer `Ann Lee` became Ann Leeson.
- If no other name starts that way, the friend can't be named. With U+200E before `Fay`, the answer `Fay` gets "Nobody on the trip has that name.", both as a payer and in a payment. So does `Ann Lee` for a friend who was pasted with a no-break space. With U+200E after `Ann`, and an Anna on the trip, `Ann` gets "Several names start that way. Type more of the name."

**2. Two friends can be cut to the same heading.**
- Input: at 80 by 24, paste U+200E followed by `Christopher Lee`, and type `Christopher Long` and `Ben`. Add a receipt for 90, with the payer `Chris`.
- Right answer: both names are shown whole, as they are without the mark. NOTES.md says that a name isn't cut if another starts with what would be left. `Chris` should be refused, since it starts both.
- What it did: both columns read `Christopher…` in the grid and in the footer, and so did the payer, who was taken to be Christopher Long. The grid doesn't show whose cell or balance is whose.

### For the owner to decide
These are within the written rules, but each could hurt someone. I saw each of them happen.
- **A name that's typed without its accent can pick another friend.** With José and Joseph, the payer `Jose` is Joseph. With Émile and Eve, `E` is Eve and `Emile` is refused, though the columns' order ignores accents.
- **A number that's typed on a line still to pay is dropped.** In the grid, typing starts an answer. Here, `15`, Enter and Enter on a line for 90.00 records all 90.00. The report does give that amount.
- **Correcting a payment can replace a list that's been sent out.** With Ann -90, Ben +60, Cat -70 and Dan +100, record 40 on Ann's line and correct it to 30. The list becomes Ann pays Ben 60 and Cat pays Dan 70, and nothing says that Cat's lines have changed. Recording 30 at first leaves them alone. Paying a cent too much gives a new list too, with the line "Cat pays Ann 0.01".
- **A mistyped rate spreads, and its correction doesn't.** After a new home currency, 8.5 on one of three EUR rows went to all three. Typing 0.85 over it left the other two at 8.5, and counted.
- **Small letters are commands in any cell.** `usd` on a currency undid the amount, and `xof` removed the row. Both were reported. `xq` removes a row and quits before the report can be read, and undo doesn't outlast the run.
- **Closing the terminal hides the check at exit.** If the file was replaced since the last save, the trip is printed to a terminal that has gone, so it's lost without a word.
- **With more than 16 people who aren't square, the list may be longer than it need be.** 18 people who could settle in 12 payments were given 14.

### What else I tried
- 20 runs of 45 random steps, with receipts, tips, currencies, payments, changes to the friends, undo, redo and random small screens. After each step, the balances matched a separate model in exact fractions that read the saved file. The repayments squared them in fewer payments than people, and the columns and lines were in order.
- 50 names with accents, ligatures, punctuation and other scripts, and names with tabs, escapes and emoji. A pasted tab stays in a name, and the repayments page draws it as `�`. Function keys, modified arrows and invalid bytes changed nothing.
- Files that were cut short, empty, doubled, edited by hand, behind a link, in a missing folder, or replaced and put back while in use. Two copies on one file, the program piped into itself, four signals, a closed terminal, and SIGKILL 300 ms after a change. No change was lost without a warning, and no one else's file was overwritten.
- Six trips that a build of 9b2367f saved. They opened with the same repayments, and quitting left their bytes alone.
- 16 friends with 20,000 receipts, and 300 friends with 1,000. No step took more than 0.3 s.

## 2027-01-07, a second review, at d0cde5a

The code is the same as above, and I looked where that review didn't. I found three small bugs, and the first is a wider case of its bug 2. None of them gives a wrong figure.

### Bugs

**1. Two friends can get the same heading even if neither name has an invisible character.**
- Input: at 80 by 24, type `José María García`. Paste `José María López` with each accent as a character of its own (U+0301), as text copied from a Mac's file name can be. Add `Zed`, and then a receipt for 90 with the payer `José María L`.
- Right answer: both names are shown whole, as they are when both are typed. NOTES.md says that a name isn't cut if another starts with what would be left.
- What it did: both columns read `José María …` in the grid and in the footer, and so did the payer. One is +60.00 and the other -30.00, and the grid doesn't say which is which.
- `Anne Marie Smith` beside `Anne Marie Jones`, with a no-break space after the second Anne, does the same. With no paste, `mary-elizabeth Smith` and `Mary-Elizabeth Jones` become `mary-elizab…` and `Mary-Elizab…`, though case doesn't tell names apart anywhere else.

**2. A change that's made just before Ctrl-Z isn't saved while the program is suspended.**
- Input: from bash, open a trip with a receipt for 90. Type `120` on its amount, press Enter, and press Ctrl-Z about 120 ms later.
- Right answer: the file has 120.00. NOTES.md says that a change is saved within about 200 ms, and that what's entered isn't lost without a word.
- What it did: 15 s later the file still had 90.00, and a second copy opened with 90.00. Nothing said that a change was unsaved, and after `kill -9` it was gone.
- `fg`, a plain `kill`, leaving the shell and closing the terminal each saved it. So it's lost only if the suspended program never runs again.

**3. Two names that differ only in their accents aren't always in the README's order.**
- Input: the friends `Sören` and `Søren`, typed in either order.
- Right answer: Sören first. README.md says that such names go by their Unicode numbers, and ö is U+00F6 while ø is U+00F8.
- What it did: Søren first. The ticket allows any fixed order here, so long as the README says which, and the order is fixed.

### For the owner to decide
These are within the written rules too, and I saw each of them happen.
- **A trip that can't be saved may be too long to rescue.** It's printed at exit, at about 30 lines a receipt for six friends. After a second copy had changed the file, I entered 70 receipts under the "Not saved" warning and pressed `q`. In tmux, with its default scrollback, the friends and the first six receipts had scrolled away for good. `q` doesn't ask first, and nothing saves to another file.
- **Some slips with small letters aren't reported.** `fuel` and Enter on a title adds a friend called "uel", who then gets a share of every new receipt. `no` and Enter in Ben's cell renames him "o", moves his column, and leaves him in the row.
- **`e` wipes a row's fixed amounts with no report.** On `=50`, `=25` and `=15` it blanks all three. A second `e` doesn't bring them back, but counts the row as 30.00 each. Undo is the only way back.
- **Undo doesn't say what it undid.** `u` in the grid took back a payment that was recorded on the other page, and said only "Undone. Press r to redo."
- **Paying off the last line puts the cursor on the oldest payment.** So `x`, straight after "Recorded: Cat paid Ann 30.00 USD.", removed Ben's earlier payment. The report does name it.
- **A home currency with no cents gives lines that can't be paid.** 1000 JPY among three lists 333.33 JPY, and paying 333 leaves a line for 0.33.
- **With NO_COLOR set and no receipts yet, the cursor can't be seen.** `n` and `X` still act on the friend that it's on.

### What else I tried
- 160 runs of 250 random keys, with pastes and the line editor's keys, on screens from 1 by 1 to 120 by 40. Each was sent a key at a time and then all at once. Both ways gave the same file and screen, the file reopened, and nothing panicked.
- 3,600 moves through a scrolling repayments page, with 18 friends, long and wide names, resizes and payments in between. The cursor was always on the right entry, and Enter recorded a payment between that line's two friends.
- 24 trips saved by builds of 2f91f3b, f7db23b, 5fe7aa7 and 3e9f9e1, the last with payments. Each had the same balances and lists, before and after it was saved again. The three builds from before payments refused the new files.
- 52 odd spellings and edges of amounts, tips, shares and rates. Line breaks and control characters in names, and pastes of 200,000 characters, none of which took 0.1 s. About 60 more names for the order, in Vietnamese, Turkish, Greek, Cyrillic and other scripts.
- Files with a private mode, a byte-order mark and CRLF, a dangling link, a 255-byte name or a name that isn't UTF-8, and a limit on file size. Each was saved, or the failure was reported. A short trip that was printed at exit opened again from that print.
- I ran as root, so I didn't try a file that the user may not write.
