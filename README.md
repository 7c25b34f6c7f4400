# Shelf First or Register First

A price change check-in for a grocery group. The pricing team announces prices, one at a time or pasted from a spreadsheet. Each store's staff get a checklist that says whether the shelf label or the register goes first, worked out from the prices that their store last confirmed. The team's overview shows possible overcharges first, and then the stores that are merely late.

    ADMIN_EMAIL=you@example.com ADMIN_PASSWORD=a-long-password stet run --watch

Open http://127.0.0.1:8081 and sign in as that admin. Add stores and products, and invite each store's staff under People. With no mail settings, the invitation's link is printed in the terminal. To try a checklist yourself, choose a store for yourself under People, and open it under Stores. This and `stet test` need Node 22.15 or later.

## What's proved
`stet prove` shows these for the server, taking Stet's store and accounts on trust.

- **The safe order.** The next step is the label if the new price is above both of a store's prices, and the register if it's below both. From any pair of prices, that step never starts an overcharge or makes one bigger, and two steps reach the new price.
- **The flag.** The overview's list has every store, and flags one exactly when some product's last confirmed register price exceeds its last confirmed label. Its sort puts flagged stores first and late ones next.
- **Confirmations.** One records the price of the announcement that it names, whatever has been announced since. A store's own staff are never refused an announced price. Once a store has a product, its label and register prices change only by a confirmation.
- **Who may do what.** Nobody confirms for a store that they aren't placed in, or in another's name. Only the pricing team and admins change stores and products or announce prices, and only an admin can choose their own store. No announcement or confirmation is ever edited or removed.
- **Who may see what.** A query can look inside a store's prices and confirmations only for that store's staff, the pricing team and admins.

## What's only checked or tested
- That every store is led to each product's latest price is checked on every save, and isn't proved.
- Everything on the page is only tested, including that a button sends the announcement that the worker was shown.
- So are which stores count as late, the other counts and lists, reading a pasted list, invitations and roles, and that no count or refusal tells one store about another.
- The tests also cover races, lost replies, crashes and restarts, and compare generated histories with a plain model. test/large_group.py runs 50 stores and 3,000 products through the built server. Nothing larger has been tried, and all the history is held in memory.

The app knows only what staff confirm. It isn't connected to the registers.

## Reading the code
Start with share/prices.stet, which has the safe order. src/state.stet has what's saved, src/rules.stet the rules for every change, and src/access.stet who may see what. The other files in src/ serve the screens in site/src/. NOTES.md has the rules in words, and the open questions.

The page uses Stet's look, data tables, dialogs, menus and toasts. It leaves widgets/tabs, since a store's three screens each have an address and so are links, and widgets/combobox, since a plain select is enough for a list of stores. It leaves uploads, since a price list is pasted. The overview and the checklist are cards and not data tables, because their order is the point and mustn't be sorted away.

## Putting it online
Stet's pages are experimental. Run `stet accept` whenever the saved types change.

For a hosting service, run `stet release --verify --target x86_64-linux-gnu` and then `stet deploy docker`, which adds a Dockerfile and out/backup. Ship everything in out/, and give it these settings. `stet doc DEPLOY BACKUPS` has the rest.
- HOST=0.0.0.0 serves other machines, and PORT is 8080 by default. HOSTS lists the names that people call it by, separated by commas, such as notes.example.com or a router's nas.lan or nas.fritz.box. The server refuses any other, apart from an address or a local name such as localhost.
- STET_BEHIND_PROXY=https says that a proxy in front of it handles TLS. With no proxy, as on a local network, set it to `none`. Passwords and cookies then travel unencrypted.
- DATA is the folder that it saves in, which has to be on a disk that lasts. After the first start, set DATA_THERE=1, so that it won't start empty if that disk is missing. Back it up with `out/backup --from FOLDER --to NEW_FOLDER`, and never with cp.
- ADMIN_EMAIL and ADMIN_PASSWORD add an admin. Use an address that's yours, since its mail can reset the password. If no admin can sign in, a new address adds another. Any admin can demote or disable any other.
- SMTP is the mail relay's HOST:PORT, and SMTP_LOGIN is user:password@HOST if it needs a login. MAIL_FROM is the sender's address, and SITE_URL is where a mail's links lead.
