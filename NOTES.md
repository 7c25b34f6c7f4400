# Notes

## Open questions
There are none.

## Rules that must always hold

### Who may see and do what
- Nobody gets in without an invitation, or by one whose known sender may no longer send it.
- Store staff see only their own store. Someone with no store sees no prices.
- Staff confirm only for their own store, and only in their own name. That goes for the pricing team and admins too, who can't confirm for a store unless they've been placed in it.
- Only a store's own staff start or record its rounds, and other stores' staff can't see them.
- Only a store's own staff put its "Not stocked here" marks on or take them off, and a mark affects no other store.
- The pricing team and admins see every store. Only they add or change stores and products, and announce prices.
- The pricing team invites store staff and places them in stores. Only an admin gives roles, or places someone who isn't store staff.

### Prices
- A store is flagged for overcharging exactly when its last confirmed register price exceeds its last confirmed label.
- A confirmation records the price that the worker was shown, even if a newer one has been announced. Nobody can confirm a price that was never announced.
- A worker whose checklist stays open can record the price that they were shown after a newer one comes, even once colleagues have finished that.
- However long a checklist is, a tap within two seconds of someone else's change records what was under the finger before, or nothing.
- A store's label or register price changes only by a confirmation, and every confirmation takes effect.
- Announcements and confirmations are never edited or removed.
- Every store is led to each product's latest announced price, whichever changes it has skipped.
- For an increase the label goes first, and for a cut the register does. Following the next step never starts an overcharge or makes one bigger.
- Closing a store, discontinuing a product or marking it as not stocked never hides an overcharge.
- Putting a mark on or taking it off confirms nothing, and changes no price or deadline.
- The team sees possible overcharges first, and then stores that are merely late.
- A pasted list never replaces a price that was announced since its first Review without first showing it to the announcer, however the list has been edited.
- A pasted list never adds a product whose code differs from another's only in leading zeros.

### Rounds
- A round's products and prices never change, and no product is in two of a store's open rounds.
- A round records only ticked rows, each at most once, at the price on its sheet. It records all of them or none.
- A round never records a new or bigger overcharge that the worker hasn't been shown and agreed to, going by the store's prices at the moment of saving.
- A register CSV that would start or worsen an overcharge, by the prices that its screen has, is never downloaded without a yes.
- Starting a round changes no status or deadline.

## Other rules that people will notice
- Every store sells every product that it hasn't marked "Not stocked here", at one price. There are no price zones, and prices are in dollars.
- A product's opening price counts as confirmed on every label and register. A store that's added later starts at the latest announced prices. If that's wrong for a store, its staff can record any of the last 30 announced prices.
- A new price applies as soon as it's announced. Its deadline has to be in the future and within a year, and is shown in each reader's own time zone.
- A store is late once a deadline has passed with a step still to do. One that's already late stays late through a newer announcement, until it catches up.
- A deadline counts even if it passed while the store was closed or the product was discontinued, so a store with a step left is late as soon as either is back.
- If the new price lies between a low label and a high register, the register goes first, since that lowers what shoppers pay.
- A step that's done out of order is recorded after a warning, since refusing it would hide a real overcharge.
- If two confirmations of one label cross, the last to reach the server counts, even if it's for an older price. The step then reopens, so somebody looks again.
- A price runs from $0.01 to $9,999.99. A form reads it in the browser's language, so in English "4,500" is $4,500.00, and refuses one with a letter in it. Announcing the price that a product already has is refused, so a deadline can't be moved by itself.
- If someone else announces a price while a form or a review is open, the announcer is stopped once and shown it. A list's stop counts the products whose prices have changed since the last stop, and names each with that price, beside Announce. That includes one that the list would have added or left alone. If the price came before "Edit the list" and another Review, that review shows the same, and there's no stop.
- That notice names each product in the list whose price was announced since the list's first Review, whichever edit brought in its row, and however its code was written before. It names each such price once, and none from earlier. A Review that's refused, as for a stray quote, counts as the first. Reloading or leaving the screen ends the list.
- If a newer price comes while a checklist is open, that product asks the store's staff whether the earlier price was put up before it shows the new steps. Its answers record the earlier price. The question ends when the worker goes on, when label and register both have the earlier price, or when that's the latest again. There's no all-clear while one is open, unless its product is marked as not stocked.
- That question stays if its product leaves the list for any reason, under "Still to answer", after the late changes. It's asked even if the screen was offline while the newer price came and was finished.
- A product that leaves an open checklist with no newer price asks nothing. If it left with a step undone, because it was discontinued or marked, or the store was closed, it asks once a newer price comes.
- A mistaken confirmation is put right by recording another, from the product's screen in that store. That offers the last 30 announced prices. If it reopens a step, the store goes back to the deadline that it had, so it may be late at once.
- Only a step's own button, a round and its CSV warn of an overcharge. A correction, and the question about an earlier price, ask what's already there and record it.
- If a price goes back to what a store still has, its checklist shows the change as called off, until the new deadline or its next confirmation of that product.
- A checklist has overcharges first, then late changes, then the rest, each by aisle. The overview orders flagged stores by their biggest overcharge, and late ones by their oldest deadline.
- In Chromium with touch on, on an ordinary computer, someone else's change holds up a checklist for under one second with 1,000 lines, and under two with 3,000. With 1,000, it opens within two seconds, and a worker's own press shows within half a second.
- Past the first 50 under a heading, a checklist's lines are drawn only when they're near the window. Its search, counts and questions cover every line, but a phone's own Find doesn't.
- For two seconds after anything but a worker's own press moves, replaces or removes a button or a link on their checklist, a tap or a click at or near its old or new place does nothing, and a message says so. A button that hasn't moved by two pixels still works, as do the keyboard and an open dialog.
- A checklist offers "Lower registers", "Change labels" and "Raise registers", in that order, while it has a step left. Each product with a step left counts toward one of them by its next step, unless it's in an open round. The search box doesn't narrow a round.
- A label round is for all aisles or for one. Aisles that differ only in case or extra spaces are one, and so are all the products with no aisle.
- A round takes the first 1,000 of its products in the checklist's order, and is refused if there are none. Rounds are numbered from 1 in each store. Each row keeps the price that was there and the price that was latest at the start.
- A worker can't start a round while their checklist has a question open about an earlier price, even one that a search hides. Starting one opens it, unless a question has come meanwhile.
- A checklist links to its open rounds, says which round a line is in, and gives no all-clear while one is open. Such a line still has its own steps and questions.
- A round's rows go by aisle and then name. One whose price differs from the latest is marked with the latest, on paper too. The pricing team can read, print and download any store's rounds.
- A round follows later edits to a product's code, name and aisle, on the screen, on a later printout and in the CSV, and its rows are put in order again. Otherwise a code that had passed to another product would load the price into that one's register.
- A register round's CSV is headed `code,price`, and has every row at the round's price, even one that's marked or recorded. It's for a register to read, so codes are exactly as saved, with nothing added to stop a spreadsheet from dropping zeros or running a formula.
- Every round's sheet, open or finished, flags each row whose price would start or worsen an overcharge at the store's present prices, with how far over its label it would ring up, on paper too. That includes a row that's recorded. The top of the sheet says how many there are.
- "Download CSV" first lists those rows, with their count, and asks whoever pressed it. A yes records nothing, and covers those products up to those amounts for that one download. If the screen has another or a bigger one by then, it asks again.
- Finishing a round records each ticked row as an ordinary confirmation, even if a newer price has come, a colleague has confirmed since, the product is discontinued or marked as not stocked, or the store is closed. Finishing with nothing ticked asks first. Ticks start empty, and aren't kept.
- A round's warning lists each ticked product that would start or worsen an overcharge, with how far over its label it would ring up, and says first how many there are. A yes covers those products up to those amounts. If there's another or a bigger one by then, nothing is saved and it asks again.
- A finished round's other rows can still be recorded, by the same rules, even if they've joined another round. A ticked row that's already recorded is passed over. The round stays finished in the name of whoever was first.
- A store's staff mark a product "Not stocked here" from its checklist line or its screen in that store, after being asked. That screen then says who marked it and when. Marking it again changes nothing, and the mark lasts through newer prices and confirmations. A new store has no marks.
- Unless it's overcharging, a marked product is off that store's checklist, even as a called-off change. New rounds don't take it, it doesn't count on the overview, and the product's progress leaves that store out of both its numbers. A round that already has it keeps its row.
- A marked product whose register is above its label is treated as any other overcharge until that ends. The store is flagged, and the product is on its checklist, in its rounds and in the product's progress.
- An open checklist still asks about an earlier price once the product is marked. That question doesn't hold back the all-clear, but it does hold back starting a round.
- The store's list of prices and the product's list of stores show a marked product as "Not stocked", which sorts after every other status. The preview of a new price counts such stores apart. A marked product that's overcharging is shown as both. The lists still leave out a closed store and a discontinued product.
- Any of the store's staff can take a mark off, from the product's screen, without being asked. The store goes on from its last confirmed prices to the latest, with the deadline that it would have had without the mark, so it may be late at once. No record is kept of a mark that's been taken off.
- A closed store's checklist and prices say that it's closed, and list only overcharges. It's never late, and a discontinued product can't be given a new price. Neither can be deleted. A store that reopens is led to the latest prices. A price that's announced while it's closed gives it the new deadline, even if it had missed the one before.
- No two stores have the same name, and no two products the same code, ignoring case and extra spaces.
- A pasted list has up to 1,000 rows, and is saved whole or not at all. A row with an unknown code and a name adds a product. For a known code, the name and aisle are ignored. Pasted names aren't compared with known ones, so a row with Milk's code and Coffee's name changes Milk.
- A pasted row is a problem if its third cell is a price too, with or without "$", and even as "1,299.00" or "3,50". The message quotes both. That cell is a name if it's the known product's, or if the code is new and it has only digits, like a beer called 1664.
- A pasted row with an unknown code is a problem if that differs only in leading zeros from any product's, discontinued or not, or from an earlier row's. The message gives the other code. An exact code works, and the form for one product can add such a code.
- A pasted row is a problem if its price has a letter in it, as "1e2" has. One with a new code is also a problem if that has anything but unaccented letters, digits and hyphens, or if there's anything in its fifth cell or a later one. A known code works whatever it has, and the form for one product can add any. The review shows each new product's aisle.
- A pasted list keeps its deadline and its note until it's announced, however often it's edited or stopped. The next list starts with the usual deadline and no note.
- Each line of a pasted list is one row, so a cell can't have a line break. A first line is a heading if it starts with "Code" and has no digit where the price would be.
- In a pasted list, whole dollars are refused where a comma may have split the price. With commas, that's before a number or a digit with no space, as in "101, 3,50 each". With tabs, it's before a number that isn't the product's name.
- Each person is placed in at most one store.
- The pricing team is trusted to invite store staff without approval, and confirmations have no limit.
- Disabling someone withdraws every unaccepted invitation that they were the last to send. Lowering their role withdraws those that the new role couldn't send, going by the role that each invited person has now. Restoring the sender brings none back. People who have accepted stay, and so do invitations from before senders were saved, until they're sent again.
- Once an admin has raised the role of someone who hasn't accepted yet, that invitation is both its sender's and that admin's. It's withdrawn if either is disabled, or lowered to a role that couldn't send it. If the role is raised again, only the sender and the last admin to raise it count.
