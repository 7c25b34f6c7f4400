# Notes

## Open questions
The brief leaves these open. Each has the answer that the app goes by today.

- **What does a store have before its first confirmation?** A product's opening price counts as confirmed on every label and register. A store that's added later starts at the latest announced prices. If that's wrong for a store, its staff can record any other price that has been announced.
- **When is a store late?** Each announcement has a deadline, and a store is late once that has passed with a step still to do. A store that's already late stays late through a newer announcement, until it catches up.
- **Is a step that's done out of order refused?** No. The page warns first, and then it's recorded, since refusing it would hide a real overcharge.
- **What if two confirmations of one label cross?** The last to reach the server counts, even if it's for an older price. The step then reopens, so somebody looks again.
- **Does every store sell every product, at one price?** Yes. There are no price zones, and prices are in dollars.

## Rules that must always hold

### Who may see and do what
- Nobody gets in without an invitation.
- Store staff see only their own store. Someone with no store sees no prices.
- Staff confirm only for their own store, and only in their own name. That goes for the pricing team and admins too, who can't confirm for a store unless they've been placed in it.
- The pricing team and admins see every store. Only they add or change stores and products, and announce prices.
- The pricing team invites store staff and places them in stores. Only an admin gives roles, or places someone who isn't store staff.

### Prices
- A store is flagged for overcharging exactly when its last confirmed register price exceeds its last confirmed label.
- A confirmation records the price that the worker was shown, even if a newer one has been announced. Nobody can confirm a price that was never announced.
- A store's label or register price changes only by a confirmation, and every confirmation takes effect.
- Announcements and confirmations are never edited or removed.
- Every store is led to each product's latest announced price, whichever changes it has skipped.
- For an increase the label goes first, and for a cut the register does. Following the next step never starts an overcharge or makes one bigger.
- Closing a store or discontinuing a product never hides an overcharge.
- The team sees possible overcharges first, and then stores that are merely late.

## Other rules that people will notice
- A new price applies as soon as it's announced. Its deadline has to be in the future and within a year, and is shown in each reader's own time zone.
- A price runs from $0.01 to $9,999.99. Announcing the price that a product already has is refused, so a deadline can't be moved by itself.
- If someone else announces a price while a form or a review is open, the announcer is stopped once and shown it.
- If a newer price comes while a checklist is open, that product asks whether the earlier price was put up before it shows the new steps. A list that's opened afresh shows the latest price.
- A mistaken confirmation is put right by recording another, from the product's screen in that store. That offers the last 30 announced prices. If it reopens a step, the store goes back to the deadline that it had, so it may be late at once.
- Only a step's own button warns of an overcharge. A correction, and the question about an earlier price, ask what's already there and record it.
- If the new price lies between a low label and a high register, no one step ends the overcharge, and the register comes down first.
- If a price goes back to what a store still has, its checklist shows the change as called off, until the new deadline or its next confirmation of that product.
- A checklist has overcharges first, then late changes, then the rest, each by aisle. The overview orders flagged stores by their biggest overcharge, and late ones by their oldest deadline.
- A closed store is never late, and a discontinued product can't be given a new price. Neither can be deleted. A store that reopens is led to the latest prices. A price that's announced while it's closed gives it the new deadline, even if it had missed the one before.
- No two stores have the same name, and no two products the same code, ignoring case and extra spaces.
- A pasted list has up to 1,000 rows, and is saved whole or not at all. A row with an unknown code and a name adds a product. For a known code, the name and aisle are ignored.
- Each line of a pasted list is one row, so a cell can't have a line break. A first line is a heading if it starts with "Code" and has no digit where the price would be.
- In a pasted list, whole dollars are refused where a comma may have split the price. With commas, that's before a number or a digit with no space, as in "101, 3,50 each". With tabs, it's before a number that isn't the product's name.
- Each person is placed in at most one store.
