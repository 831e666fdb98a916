// What an upload gets once its trace has settled, given the certificates that its lab already has.
// These are README.md's six steps. repeat_rules.stet says what they mean, for the claims.
import json
import server/http { Response }
import server/saved_state { Tx }
import ./certificate { Certificate }
import ./conflict { Conflict }
import ./ids
import ./repeat_key { RepeatKey, Subject }
import ./repeat_rules { changes_digits, counts, is_due, is_repeat_of, is_retry }
import ./state { State, Viewer, adding_keeps_rules, is_fit_to_issue, writer_for }
import ./views { CertificateView }

// A client that got no reply sends its upload again, and mustn't get a second certificate. The
// store deletes the second copy of the file, since no row holds it.
pub fn save_once(edit state: State, tx: Tx, issued: Certificate, random: [u8]) -> Response {
  proved require is_fit_to_issue(issued)

  claim if succeeds { result.status is 200 | 201 | 409 }

  // A repeat gets 200 just if its certificate is valid, and it asks for no other replacement. Any
  // other upload gets 201 just if nothing stands in its way.
  claim if succeeds {
    (result.status == 200) == is_retry(old state, tx.user_id, issued)
  }

  claim (succeeds and result.status == 201) == is_due(old state, tx.user_id, issued)

  // No upload is told that it worked unless its certificate is the one in `replaces`, or replaced
  // it.
  claim before views.of_certificate(id, shown) {
    issued.replaces is none or issued.replaces == id or issued.replaces == shown.replaces
  }

  claim if fails or result.status != 201 { identical(state, old state) }
  claim if succeeds and result.status == 201 {
    any id: Text { state.has_added(old state, tx.user_id, id, issued) }
  }

  // These are what `State.rules` needs.
  claim if succeeds { state.has_kept_pairs(old state, writer_for(tx)) }
  claim if succeeds { state.has_added_only_fit(old state, writer_for(tx)) }
  claim if (old state).has_no_two_valid() { state.has_no_two_valid() }

  // Whatever is stored, the reply is valid, and has the upload's cylinder and digits, and the
  // window that it earns today.
  claim if succeeds and result.status < 300 {
    last http.json_of<CertificateView> returned reply and identical(result, reply)
  }

  claim before http.json_of<CertificateView>(_, shown) {
    shown.window.first_line == issued.window.first_line
      and shown.window.last_line == issued.window.last_line
      and shown.cylinder == issued.cylinder
      and shown.digits == issued.digits
      and views.is_shown_valid(shown)
  }

  viewer = writer_for(tx)
  match decide(state, viewer, issued) {
    :retry(id, earlier) => http.json_of(200, views.of_certificate(id, earlier))
    :refuse(conflict, id) => http.json(409, json.encode(views.of_conflict(conflict, id)))
    :certify => {
      newest_id = state.newest_first(viewer).limit(1).keys().first()?.1
      id = ids.after(newest_id, issued.issued_at, random)
      state.add_certificate(viewer, id, issued)
      proof adding_keeps_rules(old state, state, viewer, id, issued)
      http.json_of(201, views.of_certificate(id, issued))
    }
  }
}

// Each id is that of the stored certificate that decided it.
type Decision =
  | retry(id: Text, earlier: Certificate)
  | refuse(conflict: Conflict, id: Text)
  | certify

// Each check returns none if it doesn't apply, and the first that applies decides.
fn decide(state: State, viewer: Viewer, issued: Certificate) -> Decision {
  check_repeat(state, viewer, issued)
    else check_replaced(state, viewer, issued)
    else check_cylinder(state, viewer, issued)
    else :certify
}

// Step 1.
fn check_repeat(state: State, viewer: Viewer, issued: Certificate) -> Decision? {
  id = try find_repeated(state, viewer, issued)
  earlier = state.find_certificate(viewer, id)
  match earlier.status() {
    :valid if asks_nothing_new(issued, id, earlier) => :retry(id, earlier)
    :valid => :refuse(:repeated, id)
    :superseded if is_change_of_digits(state, viewer, issued) => none  // It's a new upload.
    :superseded | :void => :refuse(:not_valid, id)
  }
}

// Steps 2 to 4. It fails with 404 if the lab has no such certificate.
fn check_replaced(state: State, viewer: Viewer, issued: Certificate) -> Decision? {
  id = try issued.replaces
  replaced = state.find_certificate(viewer, id)
  if not replaced.is_valid() { return :refuse(:not_valid, id) }
  if replaced.cylinder is not none and replaced.cylinder != issued.cylinder {
    return :refuse(:other_cylinder, id)
  }

  none
}

// Step 5.
fn check_cylinder(state: State, viewer: Viewer, issued: Certificate) -> Decision? {
  id = try state.find_valid(viewer, try issued.cylinder)
  if issued.replaces == id { none } else { :refuse(:cylinder_taken, id) }
}

// Returns the id of the newest certificate that `issued` repeats. None is added after one that's
// still valid, so a valid one is the newest.
fn find_repeated(state: State, viewer: Viewer, issued: Certificate) -> Text? {
  claim if result is some(id) {
    counts(state, viewer.lab(), id, issued)
  } else {
    every id: Text { not is_repeat_of(state, viewer.lab(), id, issued) }
  }

  key = RepeatKey(issued)
  prove every id: Text {
    state.has_key(viewer.lab(), id, key) == is_repeat_of(state, viewer.lab(), id, issued)
  }

  state.find_valid_by_key(viewer, key) else state.find_newest_by_key(viewer, key)
}

// Whether `replaces` is absent, or names `earlier` or the certificate that it replaced.
fn asks_nothing_new(issued: Certificate, earlier_id: Str, earlier: Certificate) -> Bool {
  issued.replaces is none or issued.replaces == earlier_id or issued.replaces == earlier.replaces
}

fn is_change_of_digits(state: State, viewer: Viewer, issued: Certificate) -> Bool {
  claim result == changes_digits(state, viewer.lab(), issued)

  id = issued.replaces else return false
  replaced = state.get_certificate(viewer, id) else return false
  replaced.is_valid() and Subject(replaced) == Subject(issued)
}
