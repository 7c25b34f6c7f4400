# Reviews

## 2027-01-09, at f036099
Two small bugs. I found no wrong flag, no wrong next step, no lost confirmation, and no way into another store.

### Bugs
1. **"Edit the list" throws away the deadline and the note, without a word.**
   - Input: on January 9, under "Paste a price list", paste `101,3.95` for a known product and press Review. Set "Stores finish by" to January 25, 9:00, and the note to "Use the yellow labels". Press "Edit the list", correct the row to `101,3.59`, press Review, and then Announce.
   - Right answer: the deadline and the note are still there, or the page says that they've gone. Only the rows were being edited, and a deadline can't be put right afterward.
   - What it did: the deadline went back to its default and the note was emptied, with no notice. The list was announced as due January 10, 17:00, with no note, so stores would be late 15 days early. Announcing again with the right date was refused: "Milk is already $3.59."
2. **An invitation whose role was raised twice outlives the first admin who raised it.**
   - Input: Pat, on the pricing team, invites Y as store staff. Admin Al makes Y pricing team. A second admin makes Y an admin, and then disables Al. Y opens the link.
   - Right answer: the link is refused. NOTES.md says that once an admin has raised the role, the invitation "is both its sender's and that admin's. It's withdrawn if either is disabled". Without the second raise, it is refused.
   - What it did: Y set a password and signed in as an admin. The link also works if the second admin first lowers Y back to the role that Al gave. If the owner wants only the last raise to count, then it's NOTES.md that needs changing.

### For the owner to decide
I saw each of these. README.md or NOTES.md allows them, but each could hurt someone.
- **A register CSV can start an overcharge with no warning.** Milk goes from $3.00 to $3.50, its label is confirmed, and "Raise registers" is started. A colleague corrects the label back to $3.00. The sheet shows nothing amiss, and a CSV that's downloaded afterward still has `041303,3.50`. A finished round also still offers its CSV: Coffee at 8.00, when the store's label has since gone to $7.00. That screen does say that there's a newer price.
- **One tap loses the question about an earlier price.** On a worker's first screen, with "Had you already changed anything to $8.00?" showing, tap "To do", which is the tab that's already selected. The question goes, the buttons are for the newer price, and Start is enabled. Opening a product and pressing Back doesn't keep the price that was shown either.
- **A screen that's behind records an overcharge unasked.** Ann has lowered Coffee's register, and her phone loses its signal. Bo corrects the register back to $9.00. Her "Confirm $8.00" for the label goes through on reconnecting, with no warning. The store is then rightly flagged. A round would have asked first.
- **A spreadsheet's `4.12346E+11` adds a second product.** With Rice saved as 412345678905, pasting `4.12346E+11`, `2.50`, `Rice` adds another Rice, and no store is told to change the real one. It's the harm that the leading-zero rule is there to stop.
- **Some lists with cost and retail are read at cost.** With tabs, `101`, `2.10`, `Milk`, `3.50` is a change to $2.10, and `202`, `6.10`, `8.50/lb` is one to $6.10. Neither is a problem in the review.
- **A marked product in an open round still holds back the all-clear,** even if it's the round's only row. The sheet doesn't say that it's marked, so "Tick all" would confirm a label or a register that isn't there.
- **A late store can mark its late products and show as "Up to date".** Once it takes the marks off, nothing records that it did.
- **Someone on the pricing team can clear a store's flag,** by inviting a second address of their own to that store and confirming from it.
- **An upgrade needs three times the usual memory.** With 100 stores and 30,000 products saved by the build before marks, the first start took 16 s and peaked at 1.3 GB. The next took 4 s and 0.3 GB. README.md gave only "under 500 MB", and now gives both.

### What I tried
- **The built server:** a visitor, someone with no store, another store's staff and the pricing team against confirming, marking, starting a round and a store's queries, with borrowed and made-up page cursors. Two workers sending 200 confirmations at once, mixed with marking and unmarking. `kill -9`, and a mark repeated after it. A journal cut short, which is refused with a clear message. About 55 odd pasted lists.
- **Scenes:** a newer price, a mark or a deadline arriving while a dialog is open. A checklist that's hidden, or offline through a restart. Finishing a round offline. Marks meeting questions, rounds, closed stores and called-off changes. A label round for "No aisle". Forms left and reopened.
- **Chromium:** double taps on steps, answers and marks, which count once. Codes with quotes, commas and spaces in a CSV. Printing in dark mode. Checklists of up to 10,000 lines, where a confirmation took 1.3 s. With 100 stores and 13 open tabs, a new overcharge reached the overview in 1 s.
- **Not tried:** a real phone, Safari, a browser in another language, a real mail relay, and filling the server's memory.

## 2027-01-09, second review, at e12d25b
Two more small bugs, both where two people act at once. The code hasn't changed since the review above, so its bugs stand too. I found no wrong flag, no wrong next step, and no way into another store.

### Bugs
1. **A pasted list overwrites a colleague's price that the announcer was never shown.**
   - Input: codes 1001 to 1030 are all $3.00. An admin pastes all 30 at 3.50 and presses Review, which shows rows 1 to 25. Pat announces $2.75 for 1030. The admin presses Announce, looks over the screen, and presses it again.
   - Right answer: the first press shows Pat's price. NOTES.md says "If someone else announces a price while a form or a review is open, the announcer is stopped once and shown it." The form for one product does, with "Someone has just announced $2.00 for Milk."
   - What it did: it added "Some of these products have just changed. Check, and try again." Every other word on the screen, counts included, stayed the same, and none named the product or $2.75. The second press replaced Pat's price with $3.50. The same happened with 200 rows. A list of 1,000 has 40 pages to compare from memory.
2. **A tap confirms the wrong product if a colleague has just finished a line above it.**
   - Input: six products in one aisle go up by $0.50, starting with Apples, Bagels (to $3.50) and Cheddar (to $4.50). Apples has only its register left. Ann's checklist is open in Chromium, as a 390 by 844 touch screen, scrolled to show Apples and Bagels. Bo confirms Apples' register. A tenth of a second after that line goes, Ann's finger lands 3 pixels above where Bagels' label button was. If Bo does nothing, that same tap records Bagels' label.
   - Right answer: Bagels' label is recorded, or nothing is. SPEC.md has a confirmation record the price that the worker was shown. A tap on the button's middle does get "That changed just as you pressed it, so nothing was done."
   - What it did: it saved Cheddar's label at $4.50 in Ann's name, with the usual "Cheddar: label recorded at $4.50". Cheddar then counted toward "Raise registers", which would start an overcharge that nothing flags. A tap on the middle did the same when it came 0.8 s after the line went.

### For the owner to decide
I saw each of these. Nothing in the notes rules them out, but each could hurt someone.
- **The pricing team can undo an admin's "Disable".** An admin disabled Ann, and Pat, on the pricing team, enabled her again, still placed in Harbor. Neither NOTES.md nor README.md says who may.
- **A search hides a new overcharge.** With "milk" left in the checklist's box, Butter began overcharging, and nothing on that screen said so. The search is still there when the page is loaded again.
- **A second newer price drops the first from the question.** Butter was shown at $4.50, and then with "Go on to $4.25". When $4.00 came, the question offered only $4.50 and $4.00. A worker who put up $4.25 without pressing "Go on" isn't asked about it.
- **A pasted list is lost once it's in review.** Reloading, or leaving and coming back, gives an empty box with no word about the rows. Before Review, a reload keeps them. Any corrections that were typed there go too.
- **An invitation that can't work still shows as "Invited".** That's so when the relay refuses the address, and when the person was disabled and enabled again. In the second case the link is dead, and "Forgot your password?" mails nothing.
- **More pasted rows are misread with no problem shown,** like those in the review above. With tabs, `101`, `2.10`, `$3.50 ea` is a change to $2.10, and so is one that ends in `3.499`. The codes `'101`, `101.0`, and `101` followed by an invisible U+200E each add a second Milk. With commas, `505,4.00,Pizza, pepperoni,Frozen` adds Pizza in the aisle "pepperoni", and the review doesn't show aisles.

### What I tried
All of it was on the built server, by its calls or in Chromium.
- **Languages and clocks:** announcing in nine locales, with their own digits and time zones, and deadlines in the hours when the clocks change. Every price was read rightly or refused.
- **Accounts and mail:** a relay on the same machine that refuses an address, or is down through a `kill -9`. The waiting invitation arrived afterward, and withdrawn ones didn't. Two admins lowering each other at once, 200 times, always left one. Restarts with ADMIN_EMAIL naming a disabled admin, a worker and a new address.
- **Open screens:** a session that ends during a question or a half-ticked round, with the same worker signing in again, or a colleague during a question. A newer price before the page's script has loaded. Taps through 36 s offline. 900 products marked, and 4,000 closed or finished, under an open checklist. Two people editing one product.
- **Size:** a worker who filled a 256 MB server with rounds, in about 30 s, was then refused, while another store could still confirm, and the server restarted. With 100 stores, 10,000 products and 300 scripted checklists of 3,000 lines following changes, a confirmation and its refresh took under 0.1 s. A history of 8,006 confirmations paged with none missed or repeated.
- **Layout:** 11 screens from 320 to 1,024 pixels wide, and a printed sheet, with the longest names, codes and prices. At 320, a four-figure price is cut off in a round's "The latest is". A CSV from a store with `/` and quotes in its name.
- **Not tried:** a real phone, Safari, a relay with TLS, and backups. This machine lacks the tools for `stet deploy docker` and for `--verify`. The rest of `stet release` passed.
