// The stored data, and the rules that every change to it has to keep.
part access

import error
import server/http
import server/private_rows { Private, Reader }
import server/saved_state { Tx }
import server/store
import ./certificate { Certificate }

pub data Indexes { upload: store.Index<(Text, (Text, Int, Int, Text))> }

pub Indexes is store.Indexes<(Text, Text), Private<Certificate>> {
  fn add_keys(edit self, key: (Text, Text), stored: Private<Certificate>) {
    @upload.add_unique((key.0, stored.read_for_index(@upload).repeat_key()))
  }
}

// A certificate's key is its lab and its id. Other modules go through access.stet.
pub type State {
  certificates: store.Table<(Text, Text), Private<Certificate>, store.InMemory, Indexes> =
    store.Table(),
}

pub State is store.Tables

pub const database = saved_state.Database<State>.new()

pub State is saved_state.Stored {
  keeps_members = true
  keeps_files = true

  fn rules(before: State, after: State, edit tx: Tx) {
    State { certificates } = after  // A new table won't compile until it's listed here.

    is_final = certificates.all_old_rows(before.certificates, _ => false)
    kept_final = tx.keeps_rule("a certificate is never changed or removed", is_final)
    proved require kept_final

    is_own = certificates.all_changes(before.certificates, ((lab, _), _, row) => {
      lab == tx.user_id and row?.owner == tx.user_id
    })

    kept_own = tx.keeps_rule("a certificate belongs to the lab that uploaded it", is_own)
    proved require kept_own

    kept_steady = tx.keeps_rule(
      "a new certificate held within 0.2% for three minutes",
      all_new(before, after, tx, issued => held_steady(issued)),
    )
    proved require kept_steady

    kept_target = tx.keeps_rule(
      "a new certificate is on its target",
      all_new(before, after, tx, issued => is_on_target(issued)),
    )
    proved require kept_target

    kept_pressure = tx.keeps_rule(
      "a new certificate's pressure is corrected to 15°C",
      all_new(before, after, tx, issued => is_corrected(issued)),
    )
    proved require kept_pressure
  }
}

// Whether each certificate that the change saves passes `rule`. Older ones may not.
inline fn all_new(before: State, after: State, tx: Tx, rule: fn(Certificate) -> Bool) -> Bool {
  viewer = writer_for(tx)
  after.certificates.all_changes(before.certificates, (_, _, row) => {
    stored = row else return true
    read_certificate(viewer, stored) is some(issued) and rule(issued)
  })
}

// These three are in the requirements' words, and call none of the code that issues a certificate.
fn held_steady(issued: Certificate) -> Bool {
  issued.window.seconds >= 180
    and not issued.window.components.is_empty()
    and issued.window.components.all(it => (it.highest - it.lowest) * 1_000 <= it.value * 2)
}

fn is_on_target(issued: Certificate) -> Bool {
  issued.window.components.all(it => {
    issued.fill.target.get(it.name) is some(share)
      and (share == 0 or (share * 90 <= it.lowest * 100 and it.highest * 100 <= share * 110))
  })
}

fn is_corrected(issued: Certificate) -> Bool {
  millikelvin = i128(issued.fill.temperature.units + 273_150)
  error =
    i128(issued.pressure_at_15c.units) * millikelvin - i128(issued.fill.pressure.units) * 288_150
  -millikelvin <= 2 * error <= millikelvin
}
