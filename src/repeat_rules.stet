// What README.md's six steps mean, for an upload that would be certified as `issued`. Only claims
// use these, and they share nothing with repeats.stet but a certificate's fingerprint.
import ./certificate { Certificate, stands }
import ./state { State }

// Whether the upload repeats the lab's certificate `id`.
pub spec fn is_repeat_of(state: State, lab: Str, id: Str, issued: Certificate) -> Bool {
  state.filed(lab, id) is some(earlier)
    and is_same_but_for_digits(earlier, issued)
    and earlier.digits == issued.digits
}

spec fn is_same_but_for_digits(earlier: Certificate, issued: Certificate) -> Bool {
  earlier.fingerprint() == issued.fingerprint()
    and earlier.window.first_line == issued.window.first_line
    and earlier.window.last_line == issued.window.last_line
    and earlier.cylinder == issued.cylinder
}

// Of the certificates that the upload repeats, whether `id` is the one that counts. That's the
// valid one, and otherwise the newest.
pub spec fn counts(state: State, lab: Str, id: Str, issued: Certificate) -> Bool {
  is_repeat_of(state, lab, id, issued) and every other: Text {
    if is_repeat_of(state, lab, other, issued) and other != id {
      not state.is_standing(lab, other) and (state.is_standing(lab, id) or other <= id)
    }
  }
}

// Whether step 1 gives 200. The upload repeats a valid certificate, and `replaces` names no other
// than that or the one that it replaced.
pub spec fn is_retry(state: State, lab: Str, issued: Certificate) -> Bool {
  any id: Text {
    is_repeat_of(state, lab, id, issued)
      and state.filed(lab, id) is some(earlier)
      and stands(earlier)
      and (issued.replaces is none or issued.replaces == id or issued.replaces == earlier.replaces)
  }
}

// Whether the upload gets past step 1. It repeats no certificate, or it goes back to the digits of
// a superseded one.
pub spec fn is_new(state: State, lab: Str, issued: Certificate) -> Bool {
  (every id: Text { not is_repeat_of(state, lab, id, issued) })
    or (changes_digits(state, lab, issued) and any id: Text {
      counts(state, lab, id, issued)
        and state.own(lab, id) is some(earlier)
        and earlier.superseded_by is not none
        and earlier.voiding is none
    })
}

// Whether the upload replaces a valid certificate that it would repeat but for its digits.
pub spec fn changes_digits(state: State, lab: Str, issued: Certificate) -> Bool {
  issued.replaces is some(id)
    and state.own(lab, id) is some(replaced)
    and stands(replaced)
    and is_same_but_for_digits(replaced, issued)
}

// Whether the upload gets past steps 2 to 4.
pub spec fn may_replace(state: State, lab: Str, issued: Certificate) -> Bool {
  id = issued.replaces else return true
  state.own(lab, id) is some(replaced)
    and stands(replaced)
    and (replaced.cylinder is none or replaced.cylinder == issued.cylinder)
}

// Whether it gets past step 5. Its cylinder has no valid certificate but the one that it replaces.
pub spec fn is_cylinder_free(state: State, lab: Str, issued: Certificate) -> Bool {
  every id: Text {
    if issued.cylinder is some(serial) and state.is_valid_for(lab, id, serial) {
      issued.replaces == id
    }
  }
}

// Whether it reaches step 6.
pub spec fn is_due(state: State, lab: Str, issued: Certificate) -> Bool {
  is_new(state, lab, issued)
    and may_replace(state, lab, issued)
    and is_cylinder_free(state, lab, issued)
}
