# Notes

## Open questions
The brief leaves these open. Each has the answer that the app goes by today.

- **What does a store have before its first confirmation?** A product's opening price counts as confirmed on every label and register. A store that's added later starts at the latest announced prices. Staff can correct either.
- **When is a store late?** Each announcement has a deadline, and a store is late once that has passed with a step still to do. A store that's already late stays late through a newer announcement, until it catches up.
- **Is a step that's done out of order refused?** No. The page warns first, and then it's recorded, since refusing it would hide a real overcharge.
- **What if two confirmations of one label cross?** The last to reach the server counts, even if it's for an older price. The step then reopens, so somebody looks again.

## Rules that must always hold

### Who may see and do what
- Nobody gets in without an invitation.
- Store staff see only their own store. Someone with no store sees no prices.
- Staff confirm only for their own store, and only in their own name. That goes for the pricing team and admins too, who can't confirm for a store unless they've been placed in it.
- The pricing team and admins see every store. Only they add or change stores and products, and announce prices.
- The pricing team invites store staff and places them in stores. Only an admin gives roles, or places someone who isn't store staff.

### Prices
- A store is flagged for overcharging exactly when its last confirmed register price exceeds its last confirmed label.
- A confirmation records the price that the worker was shown, even if a newer one has been announced. Nobody can confirm a price that was never announced.
- A store's label or register price changes only by a confirmation, and every confirmation takes effect.
- Announcements and confirmations are never edited or removed.
- Every store is led to each product's latest announced price, whichever changes it has skipped.
- For an increase the label goes first, and for a cut the register does. Following the next step never starts an overcharge or makes one bigger.
- The team sees possible overcharges first, and then stores that are merely late.
