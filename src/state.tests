// The routes never break a rule in `State.rules`, so these tests break each one on purpose.
import server/attachments { fake_file }
import ./certificate { Reason, Voiding }
import ./serial { Serial }
import ./fill { Fill, Share }
import ./trace { Level }
import ./samples { trace_of }
import ./stretch { Component }

// Whether the rules let `lab` make this edit, when Ann has the one certificate "1".
fn is_allowed(lab: Str, make_edit: fn(edit State)) -> Bool {
  is_allowed_after(steady("a.csv"), lab, make_edit)
}

fn is_allowed_after(first: Certificate, lab: Str, make_edit: fn(edit State)) -> Bool {
  var before = State {}
  before.certificates.insert(("ann", "1"), Private("ann", first))
  var after = copy before, tx = saved_state.fake_tx(lab, Moment.epoch())
  make_edit(edit after)
  saved_state.run_rules(before, after, edit tx)
  tx.broken_rule is none
}

fn row(owner: Str, trace_name: Str) -> Private<Certificate> { Private(owner, steady(trace_name)) }

fn steady(trace_name: Str, cylinder: Serial? = none, replaces: Text? = none) -> Certificate {
  window = stretch.measure(trace_of(60, [[5, 5, 5, 5]]), 0, 3) else panic("it's steady")
  filled = Fill { pressure: 200, temperature: 15, target: Map.of_pairs([("A", 5)]) }
  Certificate(Moment.epoch(), filled, window, trace_name, fake_file(), cylinder, replaces)
}

test "a certificate is never swapped for another or removed" {
  expect not is_allowed("ann", state => state.certificates.put(("ann", "1"), row("ann", "b.csv")))
  expect not is_allowed("ann", state => state.certificates.remove(("ann", "1")))
}

fn voided(
  take issued: Certificate,
  reason: Reason = "leak",
  at: Moment = Moment.epoch(),
) -> Certificate {
  issued.void(Voiding { reason, at })
  issued
}

fn may_change(was: Certificate, now: Certificate, lab: Str = "ann") -> Bool {
  is_allowed_after(was, lab, state => state.certificates.put(("ann", "1"), Private(lab, now)))
}

test "voiding changes nothing else, and only a certificate's own lab may do it" {
  issued = steady("a.csv")
  expect may_change(issued, voided(issued)) and not may_change(issued, voided(issued), "bo")
  expect not may_change(issued, voided(each(steady("b.csv"), steady("a.csv", "AB-1"))))
}

test "voiding is never undone or altered" {
  issued = steady("a.csv")
  later = voided(issued, at: Moment.epoch() + 1s)
  expect not may_change(voided(issued), each(issued, voided(issued, "other"), later))
}

fn superseded(take issued: Certificate, by: Str) -> Certificate {
  issued.supersede(by)
  issued
}

// Whether certificate "1" may go from `was` to `now`, in the change that adds `added` as "2".
fn may_replace(was: Certificate, now: Certificate, added: Certificate) -> Bool {
  is_allowed_after(was, "ann", state => {
    state.certificates.put(("ann", "1"), Private("ann", now))
    state.certificates.insert(("ann", "2"), Private("ann", added))
  })
}

test "a certificate is superseded just as its replacement is issued" {
  (first, second) = (steady("a.csv"), steady("b.csv", replaces: "1"))
  expect may_replace(first, superseded(first, "2"), second)
  expect not may_replace(first, each(first, superseded(first, "3")), second)
  expect not may_replace(first, superseded(first, "2"), steady("b.csv"))
  expect not may_replace(voided(first), superseded(voided(first), "2"), second)
  expect not may_change(first, superseded(first, "2"))
  expect not may_save(each(superseded(steady("b.csv"), "1"), voided(steady("b.csv"))))
}

test "superseding is never undone or altered" {
  first = steady("a.csv")
  expect may_change(superseded(first, "0"), voided(superseded(first, "0")))
  expect not may_change(superseded(first, "0"), each(first, voided(first), superseded(first, "3")))
}

test "a certificate belongs to the lab that uploaded it" {
  expect is_allowed("bo", state => state.certificates.insert(("bo", "2"), row("bo", "b.csv")))
  expect not is_allowed("bo", state => state.certificates.insert(("ann", "2"), row("bo", "b.csv")))
  expect not is_allowed("bo", state => state.certificates.insert(("bo", "2"), row("ann", "b.csv")))
}

// A certificate for A and B, where A is exactly right and B has these readings and this target.
fn certificate_for(lowest: Level, value: Level, highest: Level, share: Share) -> Certificate {
  window = stretch.window_of([
    Component { name: "A", value: 21, lowest: 21, highest: 21 },
    Component { name: "B", value, lowest, highest },
  ])

  filled = Fill { pressure: 200, temperature: 25, target: Map.of_pairs([("A", 21), ("B", share)]) }
  Certificate(Moment.epoch(), filled, window, "b.csv", fake_file())
}

fn may_save(issued: Certificate) -> Bool {
  is_allowed("ann", state => state.certificates.insert(("ann", "2"), Private("ann", issued)))
}

test "a new certificate held within 0.2%" {
  expect may_save(certificate_for(4.995, 5, 5.005, 5))
  expect not may_save(certificate_for(4.995, 5, 5.00500001, 5))
  expect not may_save(certificate_for(4.995, 4.99999999, 5.005, 5))
}

test "a new certificate is on its target" {
  expect may_save(certificate_for(4.5, 4.5, 4.5, 5)) and may_save(certificate_for(5.5, 5.5, 5.5, 5))
  expect may_save(certificate_for(1, 1, 1, 0))
  expect not may_save(certificate_for(4.49999999, 4.5, 4.5, 5))
  expect not may_save(certificate_for(5.5, 5.5, 5.50000001, 5))
}

test "a new certificate's pressure is corrected to 15°C" {
  issued = certificate_for(5, 5, 5, 5)
  expect may_save(certificate.with_pressure(issued, 193.291967))
  expect not may_save(certificate.with_pressure(issued, each(193.291966, 193.291968, 200)))
}

test "an older certificate that's off its target doesn't stop a new one" {
  var before = State {}
  before.certificates.insert(("ann", "1"), Private("ann", certificate_for(0, 0, 0, 5)))
  var after = copy before, tx = saved_state.fake_tx("ann", Moment.epoch())
  after.certificates.insert(("ann", "2"), row("ann", "a.csv"))
  saved_state.run_rules(before, after, edit tx)
  expect tx.broken_rule is none
}

test "an older certificate that's off its target can be voided" {
  expect may_change(certificate_for(0, 0, 0, 5), voided(certificate_for(0, 0, 0, 5)))
}

// Only this module can make a State, so it makes the one for repeats.tests.
pub fn empty_state() -> State { State {} }
