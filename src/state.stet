// The stored data, and the rules that every change to it has to keep.
part access, lookups, saving, proofs/state

import error
import server/http
import server/private_rows { Private, Reader }
import server/saved_state { Tx }
import server/store
import ./certificate { Certificate, Status, stands }
import ./repeat_key { RepeatKey }
import ./serial { Serial }

// Each key begins with the lab.
pub data Indexes {
  upload: store.Index<(Text, RepeatKey)>,
  valid_for_upload: store.Index<(Text, RepeatKey)>,
  valid_for_cylinder: store.Index<(Text, Text)>,

  // There's one for each filter, so that a list never has to scan for its matches.
  status: store.Index<(Text, Text)>,
  cylinder: store.Index<(Text, Text)>,
  cylinder_and_status: store.Index<(Text, Text, Text)>,
}

pub Indexes is store.Indexes<(Text, Text), Private<Certificate>> {
  fn add_keys(edit self, key: (Text, Text), stored: Private<Certificate>) {
    (lab, issued) = (key.0, stored.read_for_index(@upload))
    upload = (lab, RepeatKey(issued))
    @upload.add(upload)

    // So the store itself refuses a second valid certificate for an upload.
    if issued.is_valid() { @valid_for_upload.add_unique(upload) }

    @status.add((lab, issued.status().name))

    if issued.cylinder is some(serial) {
      @cylinder.add((lab, serial))
      @cylinder_and_status.add((lab, serial, issued.status().name))

      // So the store itself refuses a second valid certificate for a cylinder.
      if issued.is_valid() { @valid_for_cylinder.add_unique((lab, serial)) }
    }
  }
}

// A certificate's key is its lab and its id. access.stet says how other modules reach it.
pub type State {
  certificates: store.Table<(Text, Text), Private<Certificate>, store.InMemory, Indexes> =
    store.Table(),
}

pub State is store.Tables

pub const database = saved_state.Database<State>.new()

pub State is saved_state.Stored {
  keeps_members = true
  keeps_files = true

  fn rules(before: State, after: State, edit tx: Tx) {
    State { certificates } = after  // A new table won't compile until it's listed here.

    kept_contents = tx.keeps_rule(
      "a certificate is never removed, and only its status changes",
      all_edited(before, after, tx, (was, now) => now.as_issued() == was.as_issued()),
    )
    proved require kept_contents

    kept_status = tx.keeps_rule(
      "superseding and voiding are never undone or altered",
      all_edited(before, after, tx, (was, now) => {
        (was.superseded_by is none or now.superseded_by == was.superseded_by)
          and (was.voiding is none or now.voiding == was.voiding)
      }),
    )
    proved require kept_status

    all_paired = certificates.all_changes(before.certificates, ((_, id), _, _) => {
      is_paired(before, after, writer_for(tx), id)
    })

    kept_pairs =
      tx.keeps_rule("a certificate is superseded just as its replacement is issued", all_paired)
    proved require kept_pairs

    is_own = certificates.all_changes(before.certificates, ((lab, _), _, row) => {
      lab == tx.user_id and row?.owner == tx.user_id
    })

    kept_own = tx.keeps_rule("a certificate belongs to the lab that uploaded it", is_own)
    proved require kept_own

    kept_steady = tx.keeps_rule(
      "a new certificate held within 0.2% for three minutes",
      all_new(before, after, tx, issued => held_steady(issued)),
    )
    proved require kept_steady

    kept_target = tx.keeps_rule(
      "a new certificate is on its target",
      all_new(before, after, tx, issued => is_on_target(issued)),
    )
    proved require kept_target

    kept_pressure = tx.keeps_rule(
      "a new certificate's pressure is corrected to 15°C",
      all_new(before, after, tx, issued => is_corrected(issued)),
    )
    proved require kept_pressure

    // The unique index checks this at every change.
    if not tx.skips_proof {
      proved require if before.has_no_two_valid() { after.has_no_two_valid() }
    }
  }
}

pub spec fn State.has_no_two_valid(self) -> Bool {
  opaque
  every lab: Text, serial: Text, one: Text, other: Text {
    if @is_valid_for(lab, one, serial) and @is_valid_for(lab, other, serial) { one == other }
  }
}

// Whether each certificate that the change adds passes `rule`. Older ones may not, and can still be
// voided.
inline fn all_new(before: State, after: State, tx: Tx, rule: fn(Certificate) -> Bool) -> Bool {
  viewer = writer_for(tx)
  after.certificates.all_changes(before.certificates, (_, old_row, row) => {
    if old_row is not none { return true }
    stored = row else return true
    read_certificate(viewer, stored) is some(issued) and rule(issued)
  })
}

// Whether each certificate that the change edits is still there, and passes `rule` as it was and as
// it is now.
inline fn all_edited(
  before: State,
  after: State,
  tx: Tx,
  rule: fn(Certificate, Certificate) -> Bool,
) -> Bool {
  viewer = writer_for(tx)
  after.certificates.all_changes(before.certificates, (_, old_row, row) => {
    old_stored = old_row else return true
    stored = row else return false
    read_certificate(viewer, old_stored) is some(was)
      and read_certificate(viewer, stored) is some(now)
      and rule(was, now)
  })
}

pub spec fn State.has_kept_pairs(self, before: State, viewer: Viewer) -> Bool {
  opaque

  every lab: Text, id: Text {
    identical(@certificates.row((lab, id)), before.certificates.row((lab, id)))
      or is_paired(before, self, viewer, id)
  }
}

// Whether a certificate that was added has superseded the valid one that it names, and one that was
// superseded names a new one that replaces it.
fn is_paired(before: State, after: State, viewer: Viewer, id: Str) -> Bool {
  now = after.get_certificate(viewer, id) else return false
  match before.get_certificate(viewer, id) {
    none => {
      if not now.is_valid() { return false }
      replaced = now.replaces else return true
      before.get_certificate(viewer, replaced)?.is_valid() == true
        and after.get_certificate(viewer, replaced)?.superseded_by == id
    }
    some(was) => {
      if now.superseded_by == was.superseded_by { return true }
      replacement = now.superseded_by else return false
      before.get_certificate(viewer, replacement) is none
        and after.get_certificate(viewer, replacement)?.replaces == id
    }
  }
}

pub spec fn is_fit_to_issue(issued: Certificate) -> Bool {
  stands(issued) and held_steady(issued) and is_on_target(issued) and is_corrected(issued)
}

pub spec fn State.has_added_only_fit(self, before: State, viewer: Viewer) -> Bool {
  every lab: Text, id: Text {
    if before.certificates.row((lab, id)) is none and @certificates.row((lab, id)) is some(stored) {
      read_certificate(viewer, stored) is some(issued) and is_fit_to_issue(issued)
    }
  }
}

// These three are in the requirements' words, and call none of the code that issues a certificate.
fn held_steady(issued: Certificate) -> Bool {
  issued.window.seconds >= 180
    and not issued.window.components.is_empty()
    and issued.window.components.all(it => (it.highest - it.lowest) * 1_000 <= it.value * 2)
}

fn is_on_target(issued: Certificate) -> Bool {
  issued.window.components.all(it => {
    issued.fill.target.get(it.name) is some(share)
      and (share == 0 or (share * 90 <= it.lowest * 100 and it.highest * 100 <= share * 110))
  })
}

fn is_corrected(issued: Certificate) -> Bool {
  millikelvin = i128(issued.fill.temperature.units + 273_150)
  error =
    i128(issued.pressure_at_15c.units) * millikelvin - i128(issued.fill.pressure.units) * 288_150
  -millikelvin <= 2 * error <= millikelvin
}
