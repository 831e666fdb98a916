import server/attachments
import server/saved_state
import ./fill { Fill }
import ./samples { trace_of }
import ./state { empty_state }
import ./stretch

type Choice = Int where 0 <= it <= 1

// One of two labs sends one of two uploads, which earns one of four windows. So the rules may have
// changed between any two attempts.
type Attempt { lab: Choice, file: Choice, first: Choice, last: Choice }

fn certificate_for(attempt: Attempt) -> Certificate {
  steady = trace_of(60, [[5, 5, 5, 5, 5, 5]])
  window = stretch.measure(steady, attempt.first, 4 + attempt.last) else panic("it's steady")
  filled = Fill { pressure: 200, temperature: 25, target: Map.of_pairs([("A", 5)]) }
  Certificate(Moment.epoch(), filled, window, "run.csv", attachments.fake_file("{attempt.file}"))
}

test "an upload gets the window that it earns, and is certified once for each" (
  attempts: List<Attempt>,
) {
  var state = empty_state(), first_replies = Map<Attempt, List<u8>>()
  for attempt in attempts {
    tx = saved_state.fake_tx("lab {attempt.lab}", Moment.epoch())
    reply = save_once(edit state, tx, certificate_for(attempt), Random.bytes(ids.random_bytes))
    body = reply.bytes() else panic("a certificate holds no secret")
    shown = json.decode<CertificateView>(body).window
    expect (shown.first_line, shown.last_line) == (2 + attempt.first, 6 + attempt.last)
    expect reply.status == if first_replies.has(attempt) { 200 } else { 201 }
    expect first_replies.get_or_insert(attempt, body) == body
  }
}
