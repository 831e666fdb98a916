// The routes never break a rule in `State.rules`, so these tests break each one on purpose.
import server/attachments { fake_file }
import ./fill { Fill }
import ./samples { trace_of }
import ./stretch

// Whether the rules let `lab` make this edit, when Ann has the one certificate "1".
fn is_allowed(lab: Str, make_edit: fn(edit State)) -> Bool {
  var before = State {}
  before.certificates.insert(("ann", "1"), row("ann", "a.csv"))
  var after = copy before, tx = saved_state.fake_tx(lab, Moment.epoch())
  make_edit(edit after)
  saved_state.run_rules(before, after, edit tx)
  tx.broken_rule is none
}

fn row(owner: Str, trace_name: Str) -> Private<Certificate> {
  window = stretch.measure(trace_of(60, [[5, 5, 5, 5]]), 0, 3) else panic("it's steady")
  filled = Fill { pressure: 200, temperature: 15, target: Map.of_pairs([("A", 5)]) }
  Private(owner, Certificate(Moment.epoch(), filled, window, trace_name, fake_file()))
}

test "a certificate is never changed or removed" {
  expect not is_allowed("ann", state => state.certificates.put(("ann", "1"), row("ann", "b.csv")))
  expect not is_allowed("ann", state => state.certificates.remove(("ann", "1")))
}

test "a certificate belongs to the lab that uploaded it" {
  expect is_allowed("bo", state => state.certificates.insert(("bo", "2"), row("bo", "b.csv")))
  expect not is_allowed("bo", state => state.certificates.insert(("ann", "2"), row("bo", "b.csv")))
  expect not is_allowed("bo", state => state.certificates.insert(("bo", "2"), row("ann", "b.csv")))
}
