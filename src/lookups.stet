// Finds a lab's certificates by the table's order and its indexes.
part of state

// A list, its `next` and a new id are all made from this walk.
pub fn State.newest_first(self, viewer: Viewer) -> store.Iter<(Text, Text), Private<Certificate>> {
  claim not result.has_started and result.plan.is_reversed

  // It has all of the lab's rows, and no others.
  claim every lab: Text, id: Text {
    identical(
      result.plan.rows.get((lab, id)),
      if lab == viewer.lab() { @certificates.row((lab, id)) } else { none },
    )
  }

  @certificates.all().under(viewer.lab()).reversed()
}

// The lab's certificates that have this cylinder, this status or both, newest first.
pub fn State.matching(
  self,
  viewer: Viewer,
  cylinder: Serial?,
  status: Status?,
) -> store.Iter<(Text, Text), Private<Certificate>, store.InMemory, store.ByIndex<(Text, Text)>> {
  proved require cylinder is not none or status is not none

  claim not result.has_started and result.plan.is_reversed

  // It has all of the lab's rows that match, and no others.
  claim every lab: Text, id: Text {
    identical(
      result.plan.rows.get((lab, id)),
      if lab == viewer.lab() and @matches(lab, id, cylinder, status) {
        @certificates.row((lab, id))
      } else {
        none
      },
    )
  }

  lab = viewer.lab()
  rows = match (cylinder, status) {
    (some(serial), some(wanted)) =>
      @certificates.all_with_key(it => it.cylinder_and_status, (lab, serial, wanted.name))
    (some(serial), none) => @certificates.all_with_key(it => it.cylinder, (lab, serial))
    (none, some(wanted)) => @certificates.all_with_key(it => it.status, (lab, wanted.name))
    (none, none) => panic("a list without a filter comes from newest_first")
  }

  prove if cylinder is some(serial) {
    every any_lab: Text, id: Text {
      if @certificates.rows_with(it => it.cylinder, (lab, serial)).has((any_lab, id)) {
        any_lab == lab and @matches(lab, id, cylinder, none)
      }
    }
  }

  prove if cylinder is some(serial) {
    every id: Text {
      if @matches(lab, id, cylinder, none) {
        @certificates.rows_with(it => it.cylinder, (lab, serial)).has((lab, id))
      }
    }
  }

  prove if status is some(wanted) {
    every any_lab: Text, id: Text {
      if @certificates.rows_with(it => it.status, (lab, wanted.name)).has((any_lab, id)) {
        any_lab == lab and @matches(lab, id, none, status)
      }
    }
  }

  prove if status is some(wanted) {
    every id: Text {
      if @matches(lab, id, none, status) {
        @certificates.rows_with(it => it.status, (lab, wanted.name)).has((lab, id))
      }
    }
  }

  prove every any_lab: Text, id: Text {
    rows.plan.rows.has((any_lab, id)) == (any_lab == lab and @matches(lab, id, cylinder, status))
  }

  rows.reversed()
}

spec fn State.matches(self, lab: Str, id: Str, cylinder: Serial?, status: Status?) -> Bool {
  @filed(lab, id) is some(issued)
    and (cylinder is none or issued.cylinder == cylinder)
    and (status is none or issued.status() == status)
}

// Returns the id of the lab's valid certificate that has this key.
pub fn State.find_valid_by_key(self, viewer: Viewer, key: RepeatKey) -> Text? {
  claim every id: Text {
    (result == id) == (@has_key(viewer.lab(), id, key) and @is_standing(viewer.lab(), id))
  }

  ((_, id), _) = try @certificates.find(it => it.valid_for_upload, (viewer.lab(), key))
  id
}

// Returns the id of the lab's newest certificate that has this key, whatever its status.
pub fn State.find_newest_by_key(self, viewer: Viewer, key: RepeatKey) -> Text? {
  claim if result is some(id) { @has_key(viewer.lab(), id, key) }
  claim every id: Text {
    if @has_key(viewer.lab(), id, key) { result is some(newest) and id <= newest }
  }

  lab = viewer.lab()
  rows = @certificates.all_with_key(it => it.upload, (lab, key))
  prove every any_lab: Text, id: Text {
    if @certificates.rows_with(it => it.upload, (lab, key)).has((any_lab, id)) {
      any_lab == lab and @has_key(lab, id, key)
    }
  }

  prove every id: Text {
    if @has_key(lab, id, key) {
      @certificates.rows_with(it => it.upload, (lab, key)).has((lab, id))
    }
  }

  rows.reversed().limit(1).keys().first()?.1
}

pub spec fn State.has_key(self, lab: Str, id: Str, key: RepeatKey) -> Bool {
  @filed(lab, id) is some(issued) and key.is_for(issued)
}

pub spec fn State.is_standing(self, lab: Str, id: Str) -> Bool {
  @filed(lab, id) is some(issued) and stands(issued)
}

// Returns the id of the valid certificate for the lab's cylinder.
pub fn State.find_valid(self, viewer: Viewer, serial: Str) -> Text? {
  claim every id: Text { (result == id) == @is_valid_for(viewer.lab(), id, serial) }

  ((_, id), _) = try @certificates.find(it => it.valid_for_cylinder, (viewer.lab(), serial))
  id
}

pub spec fn State.is_valid_for(self, lab: Str, id: Str, serial: Str) -> Bool {
  @filed(lab, id) is some(issued) and issued.cylinder == serial and stands(issued)
}
