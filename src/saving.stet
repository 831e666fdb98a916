// The two ways in which a lab's certificates change.
part of state

// Supersedes the certificate that `issued` replaces, if any.
pub fn State.add_certificate(edit self, viewer: Viewer, id: Str, issued: Certificate) {
  claim if succeeds { @has_added(old self, viewer.lab(), id, issued) }

  if issued.replaces is some(replaced_id) {
    var replaced = @find_certificate(viewer, replaced_id)
    replaced.supersede(by: id)
    @put_certificate(viewer, replaced_id, replaced)
  }

  @certificates.insert((viewer.lab(), id), Private(viewer.lab(), issued))
}

// Whether this is `before`, with `issued` as one more of the lab's certificates, and with the one
// that it replaces superseded.
pub spec fn State.has_added(self, before: State, lab: Str, id: Str, issued: Certificate) -> Bool {
  before.certificates.row((lab, id)) is none
    and identical(@certificates.row((lab, id)), Private(lab, issued))
    and if issued.replaces is some(replaced) {
      before.own(lab, replaced) is some(was)
        and @own(lab, replaced) is some(now)
        and identical(now.as_issued(), was.as_issued())
        and now.superseded_by == id
        and now.voiding == was.voiding
    }
    and every any_lab: Text, other: Text {
      (any_lab == lab and (other == id or issued.replaces == other))
        or identical(@certificates.row((any_lab, other)), before.certificates.row((any_lab, other)))
    }
}

// Saves a change to a certificate's status. `State.rules` refuses any other change.
pub fn State.put_certificate(edit self, viewer: Viewer, id: Str, changed: Certificate) {
  @certificates.put((viewer.lab(), id), Private(viewer.lab(), changed))
}
