// Who may see what. Each account is a lab, which sees only its own certificates. The table is
// private, so other modules reach it only through these functions, which each take the lab.
part of state

// Who is asking. The field is private, so that handlers can't read a row themselves.
pub check Viewer { reader: Reader }

pub fn viewer_for(caller: http.SignedIn<Text>) -> Viewer {
  claim result.reader.owner == caller.id

  Viewer { reader: private_rows.read_as(caller.id) }
}

// Who a change is for, which a handler can't set.
pub fn writer_for(tx: Tx) -> Viewer {
  claim result.reader.owner == tx.user_id

  Viewer { reader: private_rows.read_as(tx.user_id) }
}

pub fn Viewer.lab(self) -> Str { @reader.owner }

// Returns none if the certificate is another lab's.
pub fn read_certificate(viewer: Viewer, stored: Private<Certificate>) -> Certificate? {
  claim if result is not none { stored.owner == viewer.reader.owner }

  stored.read(viewer.reader)
}

// Another lab's certificate gets 404, as if it didn't exist.
pub fn State.find_certificate(self, viewer: Viewer, id: Str) -> Certificate {
  error.found(@get_certificate(viewer, id))
}

pub fn State.get_certificate(self, viewer: Viewer, id: Str) -> Certificate? {
  read_certificate(viewer, try @certificates.get((viewer.lab(), id)))
}

// A list, its `next` and a new id are all made from this walk.
pub fn State.newest_first(self, viewer: Viewer) -> store.Iter<(Text, Text), Private<Certificate>> {
  claim not result.has_started and result.plan.is_reversed

  // It has all of the lab's rows, and no others.
  claim every lab: Text, id: Text {
    identical(
      result.plan.rows.get((lab, id)),
      if lab == viewer.lab() { @certificates.row((lab, id)) } else { none },
    )
  }

  @certificates.all().under(viewer.lab()).reversed()
}

// The lab's certificates that have this cylinder, this status or both, newest first.
pub fn State.matching(
  self,
  viewer: Viewer,
  cylinder: Serial?,
  status: Status?,
) -> store.Iter<(Text, Text), Private<Certificate>, store.InMemory, store.ByIndex<(Text, Text)>> {
  proved require cylinder is not none or status is not none

  claim not result.has_started and result.plan.is_reversed

  // It has all of the lab's rows that match, and no others.
  claim every lab: Text, id: Text {
    identical(
      result.plan.rows.get((lab, id)),
      if lab == viewer.lab() and @matches(lab, id, cylinder, status) {
        @certificates.row((lab, id))
      } else {
        none
      },
    )
  }

  lab = viewer.lab()
  rows = match (cylinder, status) {
    (some(serial), some(wanted)) =>
      @certificates.all_with_key(it => it.cylinder_and_status, (lab, serial, wanted.name))
    (some(serial), none) => @certificates.all_with_key(it => it.cylinder, (lab, serial))
    (none, some(wanted)) => @certificates.all_with_key(it => it.status, (lab, wanted.name))
    (none, none) => panic("a list without a filter comes from newest_first")
  }

  prove if cylinder is some(serial) {
    every any_lab: Text, id: Text {
      if @certificates.rows_with(it => it.cylinder, (lab, serial)).has((any_lab, id)) {
        any_lab == lab and @matches(lab, id, cylinder, none)
      }
    }
  }

  prove if cylinder is some(serial) {
    every id: Text {
      if @matches(lab, id, cylinder, none) {
        @certificates.rows_with(it => it.cylinder, (lab, serial)).has((lab, id))
      }
    }
  }

  prove if status is some(wanted) {
    every any_lab: Text, id: Text {
      if @certificates.rows_with(it => it.status, (lab, wanted.name)).has((any_lab, id)) {
        any_lab == lab and @matches(lab, id, none, status)
      }
    }
  }

  prove if status is some(wanted) {
    every id: Text {
      if @matches(lab, id, none, status) {
        @certificates.rows_with(it => it.status, (lab, wanted.name)).has((lab, id))
      }
    }
  }

  prove every any_lab: Text, id: Text {
    rows.plan.rows.has((any_lab, id)) == (any_lab == lab and @matches(lab, id, cylinder, status))
  }

  rows.reversed()
}

spec fn State.matches(self, lab: Str, id: Str, cylinder: Serial?, status: Status?) -> Bool {
  @filed(lab, id) is some(issued)
    and (cylinder is none or issued.cylinder == cylinder)
    and (status is none or issued.status() == status)
}

// Returns the id of the lab's valid certificate that has this key.
pub fn State.find_valid_by_key(self, viewer: Viewer, key: RepeatKey) -> Text? {
  claim every id: Text {
    (result == id) == (@has_key(viewer.lab(), id, key) and @is_standing(viewer.lab(), id))
  }

  ((_, id), _) = try @certificates.find(it => it.valid_for_upload, (viewer.lab(), key))
  id
}

// Returns the id of the lab's newest certificate that has this key, whatever its status.
pub fn State.find_newest_by_key(self, viewer: Viewer, key: RepeatKey) -> Text? {
  claim if result is some(id) { @has_key(viewer.lab(), id, key) }
  claim every id: Text {
    if @has_key(viewer.lab(), id, key) { result is some(newest) and id <= newest }
  }

  lab = viewer.lab()
  rows = @certificates.all_with_key(it => it.upload, (lab, key))
  prove every any_lab: Text, id: Text {
    if @certificates.rows_with(it => it.upload, (lab, key)).has((any_lab, id)) {
      any_lab == lab and @has_key(lab, id, key)
    }
  }

  prove every id: Text {
    if @has_key(lab, id, key) {
      @certificates.rows_with(it => it.upload, (lab, key)).has((lab, id))
    }
  }

  rows.reversed().limit(1).keys().first()?.1
}

pub spec fn State.has_key(self, lab: Str, id: Str, key: RepeatKey) -> Bool {
  @filed(lab, id) is some(issued) and key.is_for(issued)
}

pub spec fn State.is_standing(self, lab: Str, id: Str) -> Bool {
  @filed(lab, id) is some(issued) and stands(issued)
}

// Returns the id of the valid certificate for the lab's cylinder.
pub fn State.find_valid(self, viewer: Viewer, serial: Str) -> Text? {
  claim every id: Text { (result == id) == @is_valid_for(viewer.lab(), id, serial) }

  ((_, id), _) = try @certificates.find(it => it.valid_for_cylinder, (viewer.lab(), serial))
  id
}

pub spec fn State.is_valid_for(self, lab: Str, id: Str, serial: Str) -> Bool {
  @filed(lab, id) is some(issued) and issued.cylinder == serial and stands(issued)
}

// Supersedes the certificate that `issued` replaces, if any.
pub fn State.add_certificate(edit self, viewer: Viewer, id: Str, issued: Certificate) {
  claim if succeeds { @has_added(old self, viewer.lab(), id, issued) }

  if issued.replaces is some(replaced_id) {
    var replaced = @find_certificate(viewer, replaced_id)
    replaced.supersede(by: id)
    @put_certificate(viewer, replaced_id, replaced)
  }

  @certificates.insert((viewer.lab(), id), Private(viewer.lab(), issued))
}

// Whether this is `before`, with `issued` as one more of the lab's certificates, and with the one
// that it replaces superseded.
pub spec fn State.has_added(self, before: State, lab: Str, id: Str, issued: Certificate) -> Bool {
  before.certificates.row((lab, id)) is none
    and identical(@certificates.row((lab, id)), Private(lab, issued))
    and if issued.replaces is some(replaced) {
      before.own(lab, replaced) is some(was)
        and @own(lab, replaced) is some(now)
        and identical(now.as_issued(), was.as_issued())
        and now.superseded_by == id
        and now.voiding == was.voiding
    }
    and every any_lab: Text, other: Text {
      (any_lab == lab and (other == id or issued.replaces == other))
        or identical(@certificates.row((any_lab, other)), before.certificates.row((any_lab, other)))
    }
}

// The certificate that's stored under the lab's id, which is what an index sees.
pub spec fn State.filed(self, lab: Str, id: Str) -> Certificate? {
  stored = try @certificates.row((lab, id))
  stored.read(private_rows.read_as(stored.owner))
}

// The same, if the lab may read it.
pub spec fn State.own(self, lab: Str, id: Str) -> Certificate? {
  stored = try @certificates.row((lab, id))
  stored.read(private_rows.read_as(lab))
}

// Saves a change to a certificate's status. `State.rules` refuses any other change.
pub fn State.put_certificate(edit self, viewer: Viewer, id: Str, changed: Certificate) {
  @certificates.put((viewer.lab(), id), Private(viewer.lab(), changed))
}

// Nothing calls this. It proves that adding, changing or removing another lab's certificate makes
// no difference to what's found under an id, or to the refusal.
pub fn hides_other_labs(
  edit state: State,
  viewer: Viewer,
  asked: Str,
  key: (Text, Text),
  other: Private<Certificate>?,
) -> ProofOnly<Bool> fails nothing {
  claim result

  if key.0 == viewer.reader.owner { return proof_only(true) }
  before = outcome_of(state, viewer, asked)
  if other is some(row) { state.certificates.put(key, row) } else { state.certificates.remove(key) }
  after = outcome_of(state, viewer, asked)
  proof_only(identical(before, after))
}

type Outcome = found(Certificate) | refused(error.Error)

fn outcome_of(state: State, viewer: Viewer, id: Str) -> Outcome {
  :found(state.find_certificate(viewer, id) catch refusal { return :refused(refusal) })
}
