// What the server saves. Rows are held in memory, and each change is synced to a log on disk before
// the reply is sent. rules.stet has the rules that every change has to follow.
part rules
part presence
part facts

import unicode
import server/members
import server/private_rows { Private }
import server/saved_state
import server/store
import ../share/prices { Pair, Place, Price }
import ../share/round_kinds { Kind }
import ./roles { Role }
import ./shelves { Shelf, Status }

// A form shows the message that follows each `where`.
pub type Name = Text
  where not it.is_blank() and it.char_count() <= 100, "Enter a name of up to 100 characters."

pub type Code = Text
  where not it.is_blank() and it.char_count() <= 30, "Enter a code of up to 30 characters."

pub type Aisle = Text where it.char_count() <= 40, "Keep the aisle to 40 characters."
pub type Note = Text where it.char_count() <= 300, "Keep the note to 300 characters."

// Two names that differ only in case or spacing are the same name.
pub fn name_key(name: Str) -> Text { unicode.name_key(name.words().list().join(" ")) }

// Who an invitation rests on: the last to send it, and the last admin to raise its role since.
pub data Sponsors { sender: Text, raiser: Text? = none }

pub data Store { name: Name, is_closed: Bool = false }

pub data StoreIndexes { name: store.Index<Text> }

pub StoreIndexes is store.Indexes<Text, Store> {
  fn add_keys(edit self, _id: Text, row: Store) { @name.add_unique(name_key(row.name)) }
}

pub data Details { name: Name, code: Code, aisle: Aisle = "", is_discontinued: Bool = false }

// `latest` is the number of the product's latest announcement.
pub data Product { details: Details, latest: Int }

// What's left of a code once a spreadsheet has dropped its leading zeros. Codes may share one.
pub fn code_stem(code: Str) -> Text {
  key = name_key(code)
  key[key.bytes.skip(0, ascii_set("0"))..]
}

pub data ProductIndexes { code: store.Index<Text>, code_stem: store.Index<Text> }

pub ProductIndexes is store.Indexes<Text, Product> {
  fn add_keys(edit self, _id: Text, row: Product) {
    @code.add_unique(name_key(row.details.code))
    @code_stem.add(code_stem(row.details.code))
  }
}

// A product's announcements are numbered from 0, which is its opening price.
pub data Announcement { price: Price, due: Moment, note: Note, by: Text, at: Moment }

// The screens that are always open walk just the shelves that have a step left.
pub data ShelfIndexes {
  unfinished_in_store: store.Index<Text>,
  called_off_in_store: store.Index<(Text, Moment)>,
}

pub ShelfIndexes is store.Indexes<(Text, Text), Private<Shelf>> {
  fn add_keys(edit self, key: (Text, Text), row: Private<Shelf>) {
    shelf = copy row.read_for_index(@unfinished_in_store)
    if not shelf.is_done() { @unfinished_in_store.add(key.0) }
    if shelf.is_called_off { @called_off_in_store.add((key.0, shelf.due)) }
  }
}

// A worker's word that `place` now has the price from that announcement. `outcome` is the pair that
// this left the store with.
pub data Confirmation {
  place: Place,
  announcement: Int,
  price: Price,
  outcome: Pair,
  by: Text,
  at: Moment,
}

pub data ConfirmationIndexes { store_and_time: store.Index<(Text, Moment)> }

pub ConfirmationIndexes is store.Indexes<(Text, Text, Int), Private<Confirmation>> {
  fn add_keys(edit self, key: (Text, Text, Int), row: Private<Confirmation>) {
    @store_and_time.add((key.0, row.read_for_index(@store_and_time).at))
  }
}

pub data Stamp { by: Text, at: Moment }

// A round is open until it's finished. With no `aisle`, it was started for all of them.
pub data Round { kind: Kind, aisle: Text?, started: Stamp, finished: Stamp? = none }

pub data RoundIndexes { open_in_store: store.Index<Text> }

pub RoundIndexes is store.Indexes<(Text, Int), Private<Round>> {
  fn add_keys(edit self, key: (Text, Int), row: Private<Round>) {
    if row.read_for_index(@open_in_store).finished is none { @open_in_store.add(key.0) }
  }
}

// One product in a round: the price that was there, the number of the announcement whose price is
// to go up, and the number of the confirmation that recorded it.
pub data RoundRow { was: Price, announcement: Int, confirmation: Int? = none }

pub type Shelves = store.Table<(Text, Text), Private<Shelf>, store.InMemory, ShelfIndexes>

pub type Confirmations =
  store.Table<(Text, Text, Int), Private<Confirmation>, store.InMemory, ConfirmationIndexes>

// A private row's owner is its store, and only access.stet can look inside one.
pub type State {
  // By user id. Show these to others, and not email addresses.
  pub names: store.Table<Text, Name> = store.Table(),
  pub placements: store.Table<Text, Text> = store.Table(),  // The store that each user works in.

  // By the invited user's id. An invitation from before these were saved has none.
  pub sponsors: store.Table<Text, Sponsors> = store.Table(),

  // Each of these is by id.
  pub stores: store.Table<Text, Store, store.InMemory, StoreIndexes> = store.Table(),
  pub products: store.Table<Text, Product, store.InMemory, ProductIndexes> = store.Table(),

  // By product and number.
  pub announcements: store.Table<(Text, Int), Announcement> = store.Table(),

  // By store and product. Every store has one for every product.
  pub shelves: Shelves = store.Table(),

  // By store, product and number. A shelf's are numbered from 1.
  pub confirmations: Confirmations = store.Table(),

  // By store and number. A store's are numbered from 1.
  pub rounds: store.Table<(Text, Int), Private<Round>, store.InMemory, RoundIndexes> =
    store.Table(),

  // By store, round and product.
  pub round_rows: store.Table<(Text, Int, Text), Private<RoundRow>> = store.Table(),

  // Who said that a store doesn't stock a product, by store and product. Its shelf still follows
  // each announcement, so it has the right target and deadline if the mark comes off.
  pub marks: store.Table<(Text, Text), Private<Stamp>> = store.Table(),
}

pub State is store.Tables

pub fn State.latest_announcement(self, product_id: Str, product: Product) -> Announcement {
  @announcements.get((product_id, product.latest)) else panic("an invariant keeps this row")
}

pub fn State.price_of(self, product_id: Str, row: RoundRow) -> Price {
  @announcements.get((product_id, row.announcement))?.price else panic("history is never removed")
}

pub fn State.open_rounds(self, store_id: Str) -> List<Int> {
  @rounds.all_with_key(it => it.open_in_store, store_id).keys().map(key => key.1)
}

pub const database = saved_state.Database<State>.new()

// Users sign in with an email address that they've shown is theirs. Their session is in a cookie.
pub const store_options: saved_state.Options = saved_state.Options {
  members: members.Options {
    token_transport: :cookie,
    names: :confirmed_emails,
    top_role: Role.admin.rank,  // So that an admin who leaves can be removed by another.
  },
}
