# Shelf First or Register First

This web app helps a grocery group change its prices without charging shoppers more than the shelf label says. A store keeps each price in two places, on the label and in the register, and they can't be changed at the same moment. For an increase the label should go first, and for a cut the register should.

The pricing team announces prices, one at a time or pasted from a spreadsheet. Each store's staff get a checklist that says which step is next, going by the prices that their store last confirmed. They confirm one step at a time, or work through up to 1,000 in a *round*, from a phone, a printed sheet or a CSV for the registers. They can *mark* a product "Not stocked here" to take it off their list. The team's overview shows possible overcharges first, and then the stores that are merely late.

## Try it
You need Stet, and Node 22.15 or later. Run this in the project's folder. The server saves in data/, so it starts empty if there's no such folder.

    ADMIN_EMAIL=you@example.com ADMIN_PASSWORD=a-long-password stet run --watch

These steps raise the price of milk, make the change in the wrong order, and put it right.

1. Open http://127.0.0.1:8081, and sign in with that address and password.
2. Under Stores, press "Add a store". Name it Harbor, and press "Add".
3. Under Products, press "Add a product". Give it the name Milk, the code 101 and the price 3.00, and press "Add".
4. Only those who work at a store can confirm for it. So under People, open the menu at the end of your row and press "Choose a store". Choose Harbor, and press "Save".
5. Under Products, open Milk and press "Announce a new price". Enter 3.50, and press "Announce".
6. Under Stores, open Harbor. Its checklist says "Shelf first" for Milk. Ignore that, and press "Confirm $3.50" under Register. You're warned that "The shelf label should go first". Press "Record it".
7. Open the Overview. Harbor is flagged under "Possible overcharges", with Milk at "$0.50 over the label".
8. Press Harbor, and then "Confirm $3.50" under Shelf label. The checklist says "Every label and register is up to date.", and the Overview now has Harbor under "Up to date".

In real use, you invite each store's staff under People, and their checklist is the first screen that they see. With no mail settings, an invitation's link is printed in the terminal.

## What's proved
`stet prove` shows these, taking Stet's store, accounts and page runtime on trust.

A store's *staff* are the people who are placed in it, whatever their role. A store has a *step left* for a product until its label and register both have the latest price. A closed store, a discontinued product and one that's marked "Not stocked here" have a step left only while they're overcharging.

### On the server
These are about what the server saves and sends. That the page draws it rightly is only tested.

- **The safe order.** The next step is the label if the new price is above both of a store's prices, and the register if it's below both. From any pair of prices, that step never starts an overcharge or makes one bigger, and two steps reach the new price.
- **The latest price.** Every store is always led to each product's latest announced price. A price that's announced from a product's screen becomes the latest. For a pasted list, that's only tested.
- **The checklist.** It has every product with a step left, and no others except changes that were called off. Each line has the store's last confirmed prices and the product's latest price. Overcharges come first, then late changes, then the rest. It says whether the store is closed.
- **The overview.** It's the first screen of the pricing team and admins, and of nobody else. It has every store, with flagged stores first and late ones next. A store is flagged exactly when some product's last confirmed register price exceeds its last confirmed label. Otherwise it's late exactly when a step is left after its saved deadline. That the right deadline is saved is only tested.
- **No hidden overcharge.** The overview, a store's checklist, its list of prices and a product's list of stores all keep an overcharge when the store is closed, or the product is discontinued or marked.
- **Marks.** A store's own staff can always put its marks on or take them off, and nobody else can. A mark is saved in its maker's name, and a second one changes nothing. Putting one on or taking it off changes no price, deadline or confirmation, and nothing for another store. It takes nothing off the store's list of prices or the product's list of stores, where its status is "not stocked" unless it's overcharging. That new rounds and the product's progress leave it out is only tested, as are the name and time on its screen.
- **Confirmations.** A confirmation records the announced price that the worker's screen asks for, whatever has been announced since. A store's own staff are never refused an announced price. Once a store has a product, its label and register prices change only by a confirmation.
- **Starting a round.** Only a store's own staff can, and it changes no price, status or deadline. Each row is that product's next step, at its latest price. Which products it takes is only tested, and so is whether a register goes in the round that lowers or the one that raises.
- **Finishing a round.** Only a store's own staff can. If it goes through, each ticked row that wasn't yet recorded gets one confirmation, at the price on its sheet, and no other product is touched. That the sheet has all its rows, each with the right name and code, is only tested. So is that a round still goes through after a newer price, or for a closed store or a discontinued product.
- **A round's sheet.** Each row comes with the store's last confirmed prices for that product. The flags that the page draws from them are only tested.
- **A round's warning.** A round never records a new or bigger overcharge without a yes to that product and at least that amount. It warns only when such a yes is missing. It then saves nothing, and lists just the ticked rows that would start or worsen an overcharge, with their true amounts. That the page sends just the worker's own ticks and yes is only tested.
- **Who may do what.** Nobody confirms for a store that they aren't placed in, or in another's name. Only the pricing team and admins change stores and products or announce prices, and only an admin can choose their own store. No announcement or confirmation is ever edited or removed.
- **Which invitations lapse.** An unaccepted invitation is saved under the last person to send it, and the last admin to raise its role since. An admin who raised it earlier no longer counts. It's proved that the app picks out just those under a person's name that their role couldn't send, and that only the People screen's requests disable someone or change a role. Saving the right names, and withdrawing the invitations when someone is disabled or lowered, are only tested.
- **Who may see what.** Only a store's own staff, the pricing team and admins can read the prices that it has confirmed, or who confirmed, marked or started what. Store staff who ask for another store's checklist, prices, history, product or rounds are refused, in the same words whatever is saved. That their own screens give no hint of another store's work, such as which products it has left to do, has marked or has in a round, is only tested.

### On the page
- **A step's warning.** A step's button records its line's latest price. It never records a new or bigger overcharge unless the worker has said yes to a dialog. That goes by the prices on their screen, which may be behind. A correction, or an answer about an earlier price, is recorded with no warning.
- **A CSV's warning.** The page never downloads a round whose prices would start or worsen an overcharge without a yes to each such product and at least that amount. That goes by the prices on its screen, which may be behind. It's only tested that the yes is the one given to the dialog, that the dialog lists the right rows, and that the file is then downloaded with the sheet's prices.
- **Marking.** The page marks a product only after a yes to a dialog.
- **A list's notice.** However a pasted list's rows change, its review picks out each listed product whose price is newer than the one that it started from or last picked out, and no others. Only the logic that decides this is proved. That it starts from the prices at the first Review, that each row is matched to the right product, and that the notice is drawn before Announce can replace a price, are only tested.
- **The price shown.** An open checklist remembers a price that it has shown as a step, even if the product leaves the list, until both label and register have it. A newer price doesn't take its place. Only the logic that decides this is proved, for a list with no product twice. That the screen uses it, asks the question, holds back the all-clear and forgets the price when the worker goes on is only tested.

## What's checked on every save
The server refuses a change that would break one of these.

- Only an admin gives roles, or places someone who isn't store staff. That's proved for the routes that do so today, and a later one would only be checked.
- Only the pricing team and admins set someone else's name.
- An invitation's sender is saved only in the caller's own name, and isn't forgotten while it's open.
- A round is started or finished only by its store's staff, in their own name. Its products and prices never change, it never reopens, and no product is in two of a store's open rounds.
- A round's row is marked as recorded only once, and only along with a new confirmation of its price.
- The proofs are about this program's own changes. So that every store is led to the latest price is checked too, and on all the saved rows at a start if a release with other checks may have saved them.

## What's only tested
- Most of the page is only tested, including the warnings' words, the badges and the order in which it draws things. So is that every line of a long checklist can be reached, and how long it takes to draw.
- Only tests check which deadline a store is held to, how long a called-off change is listed, the order within a status, the counts, the list of products, a store's history and the 30 prices that a correction offers.
- For rounds, only tests check the counts of what's waiting, a sheet's order, its printout and its CSV, the list of rounds, and that a question about an earlier price holds back Start.
- It's only tested that a tap is dropped where someone else has just moved a checklist's buttons, and that a worker's own presses aren't slowed.
- Reading a pasted list is only tested, and so is that its prices, its deadline and its note are the ones that get announced.
- Invitations, passwords and disabling someone are only tested.
- It's only tested that a store's own screens tell nothing about another store, and that someone with no store can't tell what was announced.

## The tests
`stet test --thorough --scripts` runs them all. Most are *scenes*, which run the real server and page on a simulated network and clock, and one of them plays the example above. Some cover races, lost replies and crashes. A scene needs Chromium if it measures a phone's screen or a printout, has a long checklist, or has someone else change an open one.

These files in src/ generate their own cases.

- model.tests plays histories on the server, and compares every screen's data with plain_model.tests after each turn. They have up to three stores and three products, with pasted lists, rounds, marks, closed stores, discontinued products, moved workers and restarts.
- open_checklist.tests and earlier_price.tests keep a checklist open, sometimes offline, and check its lines, buttons, questions, rounds and all-clear.
- stray_taps.tests taps where a button was before a colleague's change, on a short list and far down a long one.
- price_list.tests checks that each line and each price is read as written or refused, that no row has two prices, and that a new product has a plain, distinct code and loses no cell.
- list_review.tests edits and stops a review while colleagues announce prices, with rows that are miswritten, doubled, left out and put back.
- invitations.tests sends invitations while their senders are disabled and lowered, and tries every link.
- access.tests searches for a request that breaks a rule. It never gets to set a password, which takes a mailed code.

### Size and speed
test/large_group.py runs 50 stores and 3,000 products through the built server, with rounds of 1,000, and marks every product in one store.

Larger groups were measured by hand, since all the history is held in memory. With 100 stores and 30,000 products, the server took under 500 MB, or 1.3 GB on its first start after an upgrade, and the overview took 0.8 s with a million changes unfinished. A list of 1,000 rows was saved for 400 stores, and refused as too large for 500. A round of 1,000 rows printed on 25 Letter pages.

test/long_checklist.py times a checklist on the built server, in Chromium with a 390 by 844 touch screen, and fails past the limits in NOTES.md. On an eight-core Linux computer that was otherwise idle, it measured these. A phone will be slower.

| | 1,000 lines | 3,000 lines |
|-|-|-|
| The page is held up by a colleague's confirmation or a new price | 0.03 s | 0.04 s |
| The longest hold-up for any other change, such as a round or a pasted list | 0.05 s | 0.06 s |
| Opening the checklist | 0.3 s | 0.5 s |
| Coming back to it from History | 0.1 s | 0.1 s |
| A worker's own press shows | 0.07 s | 0.1 s |

## Limits
The app knows only what staff confirm. It isn't connected to the registers.

### People
- The pricing team is trusted to invite store staff without approval, so one of them could invite a second address of their own and confirm for any store. They can also enable a worker whom an admin disabled.
- An invitation whose link is dead may still show as "Invited".
- Nobody approves a mark, so a store that marks a product it does stock stops being late for it, and the team can tell only from the lists.
- Confirmations have no limit, since refusing one could hide an overcharge. So a script with a worker's password could fill the server's memory, at about 1 GB an hour. By starting and finishing rounds it could do so within minutes, since one of 1,000 rows keeps about 0.25 MB.

### The checklist
- Only an open checklist knows which prices it has shown. One that's opened afresh, as by a reload or by coming back from another screen, shows the latest prices and asks nothing. Pressing the "To do" tab can drop a question in the same way. A worker who has put up an earlier price then has to record it from the product's screen, or from the round that it was in.
- If a second newer price comes while a question is open, the one in between isn't asked about.
- A checklist's search can hide a new overcharge, and it outlasts a reload.
- Past the first 50 under a heading, lines are drawn only when they're near the window. A phone's own Find and a screen reader have just those, but the checklist's search, counts and questions cover every line.
- The guard against a stray tap lasts for two seconds after someone else's change is drawn, and a later tap records whatever is under it by then. Other screens, such as a round's sheet, have only Stet's own guard of 0.7 s. This has been tried in Chromium, and not on a real phone.
- That guard goes by where buttons were in the window, so scrolling in those two seconds may get a good tap dropped. So may a press whose answer arrives along with a colleague's change. So may a tap on a line that the change has taken into or out of the first 50, since that line is drawn afresh, which also closes its dialog.

### Rounds
- An open round doesn't show that a product is marked, and it holds back the all-clear even if all of its products are.
- A sheet that's been printed or downloaded can't show a price or an overcharge that came later. Its flags and its CSV's question go by the prices on its screen, which are behind while it's offline. The warning on finishing comes after the work is done.

### Pasted lists
- Reloading or leaving the screen loses a list that's in review. Rows that are pasted again are a new list, whose notice starts from its own first Review. That Review fetches a number for every product, which is 1.1 MB for 30,000.
- A heading has to start with "Code", so one such as `UPC` is a problem row.
- A row's second cell is taken as the price, even if it's the cost. The row is a problem only if its third cell is a price too. `$1,299.00` needs its comma removed.
- A list of very long rows may have to be split, or it's refused as too large, though 1,000 rows with the longest codes, names and aisles fit.

## Reading the code
The server is in src/, the page is in site/src/, and both use share/. NOTES.md has the rules in words, and AGENTS.md says what to watch for when you change something.

- Start with share/prices.stet, which has the safe order.
- src/state.stet has what's saved, src/rules.stet has the rules for every change, and src/access.stet says who may see and do what.
- src/presence.stet says whether a product counts in a store, and src/checklist.stet says what a store has left to do.
- src/pasted_rows.stet reads a pasted list, and src/price_list.stet works out what each row would do.
- src/rounds.stet starts and finishes rounds, and src/stocking.stet marks products.
- src/facts.stet and site/src/harms.stet define the terms that the claims use, and src/privacy.stet is a proof. None of them runs.
- site/src/checklist_view.stet puts a checklist together. Beside it, questions.stet says what's asked about earlier prices, and tap_guard.stet drops stray taps.

The page uses Stet's look, data tables, dialogs, menus and toasts, and its `row_height` for long checklists. It leaves widgets/tabs, since a store's four screens each have an address and so are links, and widgets/combobox, since a plain select is enough for a list of stores or aisles. It leaves uploads, since a price list is pasted. The overview and the checklist are cards and not data tables, because their order is the point and mustn't be sorted away. A round's sheet is a data table with sorting turned off, and has its own boxes in place of the table's selection, since a recorded row can't be ticked.

## Putting it online
Stet's pages are experimental. Run `stet accept` whenever the saved types change.

For a hosting service, run `stet release --verify --target x86_64-linux-gnu` and then `stet deploy docker`, which adds a Dockerfile and out/backup. Ship everything in out/, and give it these settings. `stet doc DEPLOY BACKUPS` has the rest.
- HOST=0.0.0.0 serves other machines, and PORT is 8080 by default. HOSTS lists the names that people call it by, separated by commas, such as notes.example.com or a router's nas.lan or nas.fritz.box. The server refuses any other, apart from an address or a local name such as localhost.
- STET_BEHIND_PROXY=https says that a proxy in front of it handles TLS. With no proxy, as on a local network, set it to `none`. Passwords and cookies then travel unencrypted.
- DATA is the folder that it saves in, which has to be on a disk that lasts. After the first start, set DATA_THERE=1, so that it won't start empty if that disk is missing. Back it up with `out/backup --from FOLDER --to NEW_FOLDER`, and never with cp.
- ADMIN_EMAIL and ADMIN_PASSWORD add an admin. Use an address that's yours, since its mail can reset the password. If no admin can sign in, a new address adds another. Any admin can demote or disable any other.
- SMTP is the mail relay's HOST:PORT, and SMTP_LOGIN is user:password@HOST if it needs a login. MAIL_FROM is the sender's address, and SITE_URL is where a mail's links lead.
