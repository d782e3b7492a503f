// The stored data. Rows are kept in memory, and each change is synced to disk before its response.
import server/saved_state
import server/store

pub data Contact { email: Text }
pub data ContactIndexes { email: store.Index<Text> }

pub ContactIndexes is store.Indexes<Text, Contact> {
  fn add_keys(edit self, _id: Text, contact: Contact) { @email.add_unique(contact.email) }
}

pub type State {
  pub contacts: store.Table<Text, Contact, store.InMemory, ContactIndexes> = store.Table(),
}

pub State is store.Tables

pub State is saved_state.Stored {
  keeps_members = true

  fn rules(before: State, after: State, edit tx: saved_state.Tx) {
    tx.guard_rule("no contact is removed", after.contacts.size() >= before.contacts.size())
  }
}

pub const database = saved_state.Database<State>.new()
