// The stored data, and the changes that can be made to it.
import server/saved_state
import server/store
import ./names { Name }
import ./refusal { Refusal }
import ./tags { Tag }

const max_tags = 100_000

pub type State { pub readonly tags: store.Table<Name, Tag> = store.Table() }

pub State is store.Tables

pub const database = saved_state.Database<State>.new()

pub State is saved_state.Stored {
  fn rules(_before: State, _after: State, edit _tx: saved_state.Tx) {}
}

// Registering the same details again is allowed, so that a client can retry.
pub fn State.register_tag(edit self, name: Name, tag: Tag) {
  if @tags.get(name) is some(known) {
    if known != tag { fail Refusal.exists }
    return
  }

  if @tags.size() >= max_tags { fail Refusal.full }
  @tags.insert(name, tag)
}
