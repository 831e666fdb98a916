// Who may see what. Each account is a lab, which sees only its own certificates. The table is
// private, so other modules reach it only through these functions, which each take the lab.
part of state

// Who is asking. The field is private, so that handlers can't read a row themselves.
pub check Viewer { reader: Reader }

pub fn viewer_for(caller: http.SignedIn<Text>) -> Viewer {
  claim result.reader.owner == caller.id

  Viewer { reader: private_rows.read_as(caller.id) }
}

// Who a change is for, which a handler can't set.
pub fn writer_for(tx: Tx) -> Viewer {
  claim result.reader.owner == tx.user_id

  Viewer { reader: private_rows.read_as(tx.user_id) }
}

pub fn Viewer.lab(self) -> Str { @reader.owner }

// Returns none if the certificate is another lab's.
pub fn read_certificate(viewer: Viewer, stored: Private<Certificate>) -> Certificate? {
  claim if result is not none { stored.owner == viewer.reader.owner }

  stored.read(viewer.reader)
}

// Another lab's certificate gets 404, as if it didn't exist.
pub fn State.find_certificate(self, viewer: Viewer, id: Str) -> Certificate {
  error.found(@get_certificate(viewer, id))
}

fn State.get_certificate(self, viewer: Viewer, id: Str) -> Certificate? {
  read_certificate(viewer, try @certificates.get((viewer.lab(), id)))
}

// A list, its `next` and a new id are all made from this walk.
pub fn State.newest_first(self, viewer: Viewer) -> store.Iter<(Text, Text), Private<Certificate>> {
  claim not result.has_started and result.plan.is_reversed

  // It has all of the lab's rows, and no others.
  claim every lab: Text, id: Text {
    identical(
      result.plan.rows.get((lab, id)),
      if lab == viewer.lab() { @certificates.row((lab, id)) } else { none },
    )
  }

  @certificates.all().under(viewer.lab()).reversed()
}

// The lab's certificates that have this cylinder, this status or both, newest first.
pub fn State.matching(
  self,
  viewer: Viewer,
  cylinder: Serial?,
  status: Status?,
) -> store.Iter<(Text, Text), Private<Certificate>, store.InMemory, store.ByIndex<(Text, Text)>> {
  require cylinder is not none or status is not none

  @certificates.all_with_key(it => it.filter, filter_key(viewer.lab(), cylinder, status)).reversed()
}

// Returns the id of the lab's certificate for the same upload, window and cylinder as `issued`.
pub fn State.find_repeat(self, viewer: Viewer, issued: Certificate) -> Text? {
  claim (result is not none) == @has_upload(viewer.lab(), issued)

  ((_, id), _) = try @certificates.find(it => it.upload, (viewer.lab(), issued.repeat_key()))
  id
}

// Whether one of the lab's own rows is for the same upload, window and cylinder as `issued`.
pub spec fn State.has_upload(self, lab: Str, issued: Certificate) -> Bool {
  any id: Text {
    @certificates.row((lab, id)) is some(stored)
      and stored.read(private_rows.read_as(stored.owner)) is some(earlier)
      and earlier.fingerprint() == issued.fingerprint()
      and earlier.window.first_line == issued.window.first_line
      and earlier.window.last_line == issued.window.last_line
      and earlier.cylinder == issued.cylinder
  }
}

// Returns the id of the valid certificate for the lab's cylinder.
pub fn State.find_valid(self, viewer: Viewer, serial: Str) -> Text? {
  ((_, id), _) = try @certificates.find(it => it.valid_for_cylinder, (viewer.lab(), serial))
  id
}

// Supersedes the certificate that `issued` replaces, if any.
pub fn State.add_certificate(edit self, viewer: Viewer, id: Str, issued: Certificate) {
  claim @has_added(old self, viewer.lab(), id, issued)

  if issued.replaces is some(replaced_id) {
    var replaced = @find_certificate(viewer, replaced_id)
    replaced.supersede(by: id)
    @put_certificate(viewer, replaced_id, replaced)
  }

  @certificates.insert((viewer.lab(), id), Private(viewer.lab(), issued))
}

// Whether this is `before`, with `issued` as one more of the lab's certificates, and with no other
// changed but the one that it replaces.
pub spec fn State.has_added(self, before: State, lab: Str, id: Str, issued: Certificate) -> Bool {
  before.certificates.row((lab, id)) is none
    and identical(@certificates.row((lab, id)), Private(lab, issued))
    and every any_lab: Text, other: Text {
      (any_lab == lab and (other == id or issued.replaces == other))
        or identical(@certificates.row((any_lab, other)), before.certificates.row((any_lab, other)))
    }
}

// Saves a change to a certificate's status. `State.rules` refuses any other change.
pub fn State.put_certificate(edit self, viewer: Viewer, id: Str, changed: Certificate) {
  @certificates.put((viewer.lab(), id), Private(viewer.lab(), changed))
}

// Nothing calls this. It proves that adding, changing or removing another lab's certificate makes
// no difference to what's found under an id, or to the refusal.
pub fn hides_other_labs(
  edit state: State,
  viewer: Viewer,
  asked: Str,
  key: (Text, Text),
  other: Private<Certificate>?,
) -> ProofOnly<Bool> fails nothing {
  claim result

  if key.0 == viewer.reader.owner { return proof_only(true) }
  before = outcome_of(state, viewer, asked)
  if other is some(row) { state.certificates.put(key, row) } else { state.certificates.remove(key) }
  after = outcome_of(state, viewer, asked)
  proof_only(identical(before, after))
}

type Outcome = found(Certificate) | refused(error.Error)

fn outcome_of(state: State, viewer: Viewer, id: Str) -> Outcome {
  :found(state.find_certificate(viewer, id) catch refusal { return :refused(refusal) })
}
