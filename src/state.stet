// What the server saves. Rows are held in memory, and each change is synced to a log on disk before
// the reply is sent. rules.stet has the rules that every change has to follow.
part rules

import unicode
import server/members
import server/saved_state
import server/store
import ./roles { Role }

// A form shows the message that follows each `where`.
pub type Name = Text
  where not it.is_blank() and it.char_count() <= 100, "Enter a name of up to 100 characters."

// Two names that differ only in case or spacing are the same name.
pub fn name_key(name: Str) -> Text { unicode.name_key(name.words().list().join(" ")) }

pub data Store { name: Name }

pub data StoreIndexes { name: store.Index<Text> }

pub StoreIndexes is store.Indexes<Text, Store> {
  fn add_keys(edit self, _id: Text, row: Store) { @name.add_unique(name_key(row.name)) }
}

pub type State {
  // By user id. Show these to others, and not email addresses.
  pub names: store.Table<Text, Name> = store.Table(),
  pub stores: store.Table<Text, Store, store.InMemory, StoreIndexes> = store.Table(),  // by id
}

pub State is store.Tables

pub const database = saved_state.Database<State>.new()

// Users sign in with an email address that they've shown is theirs. Their session is in a cookie.
pub const store_options: saved_state.Options = saved_state.Options {
  members: members.Options {
    token_transport: :cookie,
    names: :confirmed_emails,
    top_role: Role.admin.rank,  // So that an admin who leaves can be removed by another.
  },
}
