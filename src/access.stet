// Who may see what. Each account is a lab, which sees only its own certificates. The table is
// private, so other modules reach it only through the functions here, in lookups.stet and in
// saving.stet, which each take the lab's Viewer.
part of state

// Who is asking. The field is private, so that handlers can't read a row themselves.
pub check Viewer { reader: Reader }

pub fn viewer_for(caller: http.SignedIn<Text>) -> Viewer {
  claim result.reader.owner == caller.id

  Viewer { reader: private_rows.read_as(caller.id) }
}

// Who a change is for, which a handler can't set.
pub fn writer_for(tx: Tx) -> Viewer {
  claim result.reader.owner == tx.user_id

  Viewer { reader: private_rows.read_as(tx.user_id) }
}

pub fn Viewer.lab(self) -> Str { @reader.owner }

// Returns none if the certificate is another lab's.
pub fn read_certificate(viewer: Viewer, stored: Private<Certificate>) -> Certificate? {
  claim if result is not none { stored.owner == viewer.reader.owner }

  stored.read(viewer.reader)
}

// Another lab's certificate gets 404, as if it didn't exist.
pub fn State.find_certificate(self, viewer: Viewer, id: Str) -> Certificate {
  error.found(@get_certificate(viewer, id))
}

pub fn State.get_certificate(self, viewer: Viewer, id: Str) -> Certificate? {
  read_certificate(viewer, try @certificates.get((viewer.lab(), id)))
}

// The certificate that's stored under the lab's id, which is what an index sees.
pub spec fn State.filed(self, lab: Str, id: Str) -> Certificate? {
  stored = try @certificates.row((lab, id))
  stored.read(private_rows.read_as(stored.owner))
}

// The same, if the lab may read it.
pub spec fn State.own(self, lab: Str, id: Str) -> Certificate? {
  stored = try @certificates.row((lab, id))
  stored.read(private_rows.read_as(lab))
}

// Nothing calls this. It proves that adding, changing or removing another lab's certificate makes
// no difference to what's found under an id, or to the refusal.
pub fn hides_other_labs(
  edit state: State,
  viewer: Viewer,
  asked: Str,
  key: (Text, Text),
  other: Private<Certificate>?,
) -> ProofOnly<Bool> fails nothing {
  claim result

  if key.0 == viewer.reader.owner { return proof_only(true) }
  before = outcome_of(state, viewer, asked)
  if other is some(row) { state.certificates.put(key, row) } else { state.certificates.remove(key) }
  after = outcome_of(state, viewer, asked)
  proof_only(identical(before, after))
}

type Outcome = found(Certificate) | refused(error.Error)

fn outcome_of(state: State, viewer: Viewer, id: Str) -> Outcome {
  :found(state.find_certificate(viewer, id) catch refusal { return :refused(refusal) })
}
