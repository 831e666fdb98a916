// The stored data, and the rules that every change to it has to keep.
import server/private_rows { Private }
import server/saved_state { Tx }
import server/store
import ./certificate { Certificate }

pub data Indexes { upload: store.Index<(Text, Text)> }

pub Indexes is store.Indexes<(Text, Text), Private<Certificate>> {
  fn add_keys(edit self, key: (Text, Text), stored: Private<Certificate>) {
    @upload.add_unique((key.0, stored.read_for_index(@upload).fingerprint()))
  }
}

// A certificate's key is its lab and its id. Only access.stet can look inside the row.
pub type State {
  pub certificates: store.Table<(Text, Text), Private<Certificate>, store.InMemory, Indexes> =
    store.Table(),
}

pub State is store.Tables

pub const database = saved_state.Database<State>.new()

pub State is saved_state.Stored {
  keeps_members = true
  keeps_files = true

  fn rules(before: State, after: State, edit tx: Tx) {
    State { certificates } = after  // A new table won't compile until it's listed here.

    is_final = certificates.all_old_rows(before.certificates, _ => false)
    tx.guard_rule("a certificate is never changed or removed", is_final)

    is_own = certificates.all_changes(before.certificates, ((lab, _), _, row) => {
      lab == tx.user_id and row?.owner == tx.user_id
    })

    tx.guard_rule("a certificate belongs to the lab that uploaded it", is_own)
  }
}
