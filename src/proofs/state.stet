// Why adding a certificate keeps the rules that speak of more than one.
part of state

pub proof fn starts_with_no_two_valid() { claim State {}.has_no_two_valid() }

pub proof fn adding_keeps_rules(
  before: State,
  after: State,
  viewer: Viewer,
  id: Str,
  issued: Certificate,
) {
  require is_fit_to_issue(issued) and after.has_added(before, viewer.lab(), id, issued)

  // What it replaces was valid, and its cylinder had no other valid certificate.
  require if issued.replaces is some(replaced) { before.is_standing(viewer.lab(), replaced) }
  require every other: Text {
    if issued.cylinder is some(serial) and before.is_valid_for(viewer.lab(), other, serial) {
      issued.replaces == other
    }
  }

  claim after.has_kept_pairs(before, viewer) and after.has_added_only_fit(before, viewer)
  claim if before.has_no_two_valid() { after.has_no_two_valid() }

  prove is_paired(before, after, viewer, id)
  prove if issued.replaces is some(replaced) { is_paired(before, after, viewer, replaced) }

  // No other certificate has become valid, and the one that was replaced no longer is.
  prove every lab: Text, other: Text, serial: Text {
    if after.is_valid_for(lab, other, serial) and not (lab == viewer.lab() and other == id) {
      before.is_valid_for(lab, other, serial)
        and not (lab == viewer.lab() and issued.replaces == other)
    }
  }
}
