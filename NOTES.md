# Notes

## Open questions
There are none.

## Rules that must always hold

### Who may see and do what
- Nobody gets in without an invitation, or by one whose known sender may no longer send it.
- Store staff see only their own store, and someone with no store sees no prices. The pricing team and admins see every store.
- Only those who are placed in a store, whatever their role, confirm its prices, start or record its rounds, and put its "Not stocked here" marks on or take them off. They do so only in their own name.
- Only the pricing team and admins add or change stores and products, and announce prices.
- The pricing team invites store staff and places them in stores. Only an admin gives roles, or places someone who isn't store staff.

### Prices
- A store is flagged for overcharging exactly when its last confirmed register price exceeds its last confirmed label. Closing a store, discontinuing a product or marking it never hides an overcharge.
- The team sees possible overcharges first, and then stores that are merely late.
- Every store is led to each product's latest announced price, whichever changes it has skipped.
- For an increase the label goes first, and for a cut the register does. Following the next step never starts an overcharge or makes one bigger.
- A confirmation records the price that the worker was shown, even if a newer one has been announced. If their checklist stays open, they can record it even once colleagues have finished the newer one. Nobody can confirm a price that was never announced.
- However long a checklist is, a tap within two seconds of someone else's change records what was under the finger before, or nothing.
- A store's label or register price changes only by a confirmation, and every confirmation takes effect. Announcements and confirmations are never edited or removed.
- Putting a mark on or taking it off confirms nothing, changes no price or deadline, and affects no other store.
- A pasted list never replaces a price that was announced since its first Review without first showing it to the announcer, however the list has been edited.
- A pasted list never adds a product whose code differs from another's only in leading zeros.

### Rounds
- Starting a round changes no status or deadline. Its products and prices never change, and no product is in two of a store's open rounds.
- A round records only ticked rows, each at most once, at the price on its sheet. It records all of them or none.
- A round never records a new or bigger overcharge, and its CSV is never downloaded with one, unless someone has been shown it and said yes. Recording goes by the store's prices at the moment of saving, and a download by those on the screen.

## Other rules that people will notice

### Stores and products
- Every store sells every product that it hasn't marked, at one price, in dollars. Each person is placed in at most one store.
- No two stores have the same name, and no two products the same code, ignoring case and extra spaces. Neither can be deleted.
- A product's opening price counts as confirmed on every label and register, and a store that's added later starts at the latest announced prices.
- A closed store or a discontinued product is never late, and is listed only where it's overcharging. A closed store's checklist and prices say that it's closed. A discontinued product can't be given a new price.

### Announcements and deadlines
- A price runs from $0.01 to $9,999.99, and is refused if it has a letter in it, as "1e2" has. A form reads it in the browser's language, so in English "4,500" is $4,500.00.
- A new price applies as soon as it's announced. Its deadline has to be in the future and within a year, and is shown in each reader's own time zone. Announcing the price that a product already has is refused, so a deadline can't be moved by itself.
- A store is late once a deadline has passed with a step left. It stays late through a newer announcement, until it catches up, but a price that's announced while it's closed gives it the new deadline.
- A deadline stands while the store is closed, the product is discontinued or marked, or the change is finished. So a store may be late as soon as it has a step left again, as after reopening or a correction.
- If someone else announces a price while a form or a review is open, the announcer is stopped once and shown it. A review counts and names, beside Announce, each listed product whose price was announced since the list's first Review, with that price, once. That's so whichever edit brought in its row, however its code was written before, and even if the list would have added it or left it alone. A Review that's refused counts as the first. If "Edit the list" and another Review have shown the price, there's no stop.

### Pasted lists
- A list has up to 1,000 rows, one to a line, and is saved whole or not at all. A first line is a heading if its first cell is "Code", in any case, and its second has no digit.
- A row with a known code changes that product, whatever name and aisle it gives. One with an unknown code and a name adds a product, whose aisle the review shows.
- A row shows the first of these problems that it has:
  1. Its code is in the list twice.
  2. Its code is unknown, and differs only in leading zeros from an earlier row's or any product's, discontinued or not. The message gives the other code.
  3. Its price is in doubt, and the message quotes both cells. That's so if the third cell is a price too, even as "$1,299.00" or "3,50", unless that's the known product's name, or is all digits after a new code, like a beer called 1664. It's also so if a comma may have split whole dollars from the rest. With commas, that's before a number or a digit with no space, as in "101, 3,50 each", and with tabs it's before a number that isn't the product's name.
  4. Its price has a letter in it, or isn't a price.
  5. Its product is discontinued, or can't be added. A new one needs a name, a code of only unaccented letters, digits and hyphens, and nothing after its aisle.
- A list keeps its deadline and its note until it's announced, however often it's edited or stopped. The next list starts with the usual deadline and no note.

### The checklist and the overview
- Within each status, a checklist goes by aisle. The overview orders flagged stores by their biggest overcharge, and late ones by their oldest deadline.
- If the new price lies between a low label and a high register, the register goes first, since that lowers what shoppers pay.
- If two confirmations of one label cross, the last to reach the server counts, even if it's for an older price. The step then reopens, so somebody looks again.
- A mistaken confirmation is put right by recording another, from the product's screen in that store, which offers the last 30 announced prices.
- If a price goes back to what a store still has, its checklist shows the change as called off, until the new deadline or its next confirmation of that product.
- If a newer price comes after an open checklist has shown a step, that product asks the store's staff whether the earlier price was put up, before it shows the new steps. Its answers record the earlier price. It asks even if the screen was offline, or the product has left the list for any reason, which puts it under "Still to answer", after the late changes. The question ends when the worker goes on, when label and register both have the earlier price, or when that's the latest again.
- An open question holds back starting a round, even if a search hides it. It also holds back the all-clear, unless its product is marked.
- For two seconds after anything but a worker's own press replaces or removes a button or a link on their checklist, or moves one by two pixels or more, a tap or a click at or near its old or new place does nothing, and a message says so. That doesn't apply to the keyboard or an open dialog.
- In Chromium with touch on, on an ordinary computer, someone else's change holds up a checklist for under one second with 1,000 lines, and under two with 3,000. With 1,000, it opens within two seconds, and a worker's own press shows within half a second.

### Rounds
- While it has a step left, a checklist offers "Lower registers", "Change labels" and "Raise registers", in that order. Each product counts toward one of them by its next step, whatever is searched for, unless it's in an open round. A label round is for all aisles or for one. Aisles that differ only in case or extra spaces are one, and so are all the products with no aisle.
- A round takes the first 1,000 of its products in the checklist's order, and is refused if there are none. Rounds are numbered from 1 in each store. Starting one opens it, unless a question has come meanwhile.
- A checklist links to its open rounds, says which round a line is in, and gives no all-clear while one is open.
- A round's rows go by aisle and then name. Each keeps the price that was there and the one that was latest at the start, and shows the latest too if that differs. They follow later edits to a product's code, name and aisle, even in the CSV, or a code that had passed to another product would load the price into that one's register.
- A register round's CSV is headed `code,price`, and has every row at the round's price, even one that's recorded or has a newer price. It's for a register to read, so codes are exactly as saved, with nothing added to protect them in a spreadsheet. The pricing team can read, print and download any store's rounds.
- Every sheet, open or finished, on paper too, counts and flags the rows whose price would start or worsen an overcharge at the store's present prices, recorded or not. Each flag says how far over its label the product would ring up. "Download CSV" first lists and counts those rows, and finishing does so for those that it would record. A yes covers those products up to those amounts, for that one press. If there's another or a bigger one by then, it asks again.
- Finishing records each ticked row as an ordinary confirmation, whatever has happened to the product or the store since, and passes over one that's already recorded. Ticks start empty and aren't kept, and finishing with none asks first. A finished round's other rows can be recorded later, even if they've joined another round, and it stays finished in the name of whoever was first.

### Marks
- A store's staff mark a product from its checklist line or its screen in that store, which then says who marked it and when. The mark lasts through newer prices and confirmations, until any of them takes it off from that screen, which doesn't ask first and leaves no record. A new store has no marks.
- A marked product is off that store's checklist, even as a called-off change, and out of its new rounds, the overview and both numbers of the product's progress. The store's prices and the product's stores show it as "Not stocked", which sorts last, and the preview of a new price counts such stores apart. But while it's overcharging, it counts everywhere as any other overcharge does, and is shown as both.

### Invitations
- An unaccepted invitation rests on the last person to send it, and on the last admin to raise its role since. It's withdrawn for good if either is disabled, or is lowered to a role that couldn't send it for the role that it has now. One from before senders were saved rests on nobody, until it's sent again.
