# Reviews

## 2027-01-09, at f036099
Two small bugs. I found no wrong flag, no wrong next step, no lost confirmation, and no way into another store.

### Bugs
1. **"Edit the list" throws away the deadline and the note, without a word.**
   - Input: on January 9, under "Paste a price list", paste `101,3.95` for a known product and press Review. Set "Stores finish by" to January 25, 9:00, and the note to "Use the yellow labels". Press "Edit the list", correct the row to `101,3.59`, press Review, and then Announce.
   - Right answer: the deadline and the note are still there, or the page says that they've gone. Only the rows were being edited, and a deadline can't be put right afterward.
   - What it did: the deadline went back to its default and the note was emptied, with no notice. The list was announced as due January 10, 17:00, with no note, so stores would be late 15 days early. Announcing again with the right date was refused: "Milk is already $3.59."
2. **An invitation whose role was raised twice outlives the first admin who raised it.**
   - Input: Pat, on the pricing team, invites Y as store staff. Admin Al makes Y pricing team. A second admin makes Y an admin, and then disables Al. Y opens the link.
   - Right answer: the link is refused. NOTES.md says that once an admin has raised the role, the invitation "is both its sender's and that admin's. It's withdrawn if either is disabled". Without the second raise, it is refused.
   - What it did: Y set a password and signed in as an admin. The link also works if the second admin first lowers Y back to the role that Al gave. If the owner wants only the last raise to count, then it's NOTES.md that needs changing.

### For the owner to decide
I saw each of these. README.md or NOTES.md allows them, but each could hurt someone.
- **A register CSV can start an overcharge with no warning.** Milk goes from $3.00 to $3.50, its label is confirmed, and "Raise registers" is started. A colleague corrects the label back to $3.00. The sheet shows nothing amiss, and a CSV that's downloaded afterward still has `041303,3.50`. A finished round also still offers its CSV: Coffee at 8.00, when the store's label has since gone to $7.00. That screen does say that there's a newer price.
- **One tap loses the question about an earlier price.** On a worker's first screen, with "Had you already changed anything to $8.00?" showing, tap "To do", which is the tab that's already selected. The question goes, the buttons are for the newer price, and Start is enabled. Opening a product and pressing Back doesn't keep the price that was shown either.
- **A screen that's behind records an overcharge unasked.** Ann has lowered Coffee's register, and her phone loses its signal. Bo corrects the register back to $9.00. Her "Confirm $8.00" for the label goes through on reconnecting, with no warning. The store is then rightly flagged. A round would have asked first.
- **A spreadsheet's `4.12346E+11` adds a second product.** With Rice saved as 412345678905, pasting `4.12346E+11`, `2.50`, `Rice` adds another Rice, and no store is told to change the real one. It's the harm that the leading-zero rule is there to stop.
- **Some lists with cost and retail are read at cost.** With tabs, `101`, `2.10`, `Milk`, `3.50` is a change to $2.10, and `202`, `6.10`, `8.50/lb` is one to $6.10. Neither is a problem in the review.
- **A marked product in an open round still holds back the all-clear,** even if it's the round's only row. The sheet doesn't say that it's marked, so "Tick all" would confirm a label or a register that isn't there.
- **A late store can mark its late products and show as "Up to date".** Once it takes the marks off, nothing records that it did.
- **Someone on the pricing team can clear a store's flag,** by inviting a second address of their own to that store and confirming from it.
- **An upgrade needs three times the usual memory.** With 100 stores and 30,000 products saved by the build before marks, the first start took 16 s and peaked at 1.3 GB. The next took 4 s and 0.3 GB. README.md gave only "under 500 MB", and now gives both.

### What I tried
- **The built server:** a visitor, someone with no store, another store's staff and the pricing team against confirming, marking, starting a round and a store's queries, with borrowed and made-up page cursors. Two workers sending 200 confirmations at once, mixed with marking and unmarking. `kill -9`, and a mark repeated after it. A journal cut short, which is refused with a clear message. About 55 odd pasted lists.
- **Scenes:** a newer price, a mark or a deadline arriving while a dialog is open. A checklist that's hidden, or offline through a restart. Finishing a round offline. Marks meeting questions, rounds, closed stores and called-off changes. A label round for "No aisle". Forms left and reopened.
- **Chromium:** double taps on steps, answers and marks, which count once. Codes with quotes, commas and spaces in a CSV. Printing in dark mode. Checklists of up to 10,000 lines, where a confirmation took 1.3 s. With 100 stores and 13 open tabs, a new overcharge reached the overview in 1 s.
- **Not tried:** a real phone, Safari, a browser in another language, a real mail relay, and filling the server's memory.
