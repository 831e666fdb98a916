// The route by which a lab withdraws one of its certificates.
import error
import json { Json }
import unicode
import server/http { Request, Response, SignedIn }
import server/rules
import server/saved_state { Tx }
import server/verbs { Verbs }
import ./certificate { Reason, Voiding }
import ./clock
import ./state { database, State, writer_for }
import ./views { CertificateView }

pub fn add_routes(edit router: http.Router<Text>) {
  router.write("POST /certificates/:id/void", void)
}

fn void(caller: SignedIn<Text>, request: Request, id: Str, body: http.Body) -> Response {
  reason = error.check_field("reason", read_reason(body.bytes), "must be 1 to 500 characters")
  voiding = Voiding { reason, at: clock.now() }

  // Voiding is safe to repeat as it is, and a reused key mustn't keep a certificate valid.
  database.write(request, rules.caller(caller).ignore_idempotency_key(), (state, tx) => {
    http.json_of(200, void_once(edit state, tx, id, voiding))
  })
}

data VoidRequest is Json { reason: Text }

fn read_reason(body: [u8]) -> Reason? {
  sent = try json.try_decode<VoidRequest>(try body.utf8())
  Reason.of(unicode.trim(sent.reason))
}

fn void_once(edit state: State, tx: Tx, id: Str, voiding: Voiding) -> CertificateView {
  claim succeeds == ((old state).own(tx.user_id, id) is not none)

  // It's void as stored and as shown, with the first reason and time that it was given.
  claim if succeeds {
    (old state).own(tx.user_id, id) is some(was)
      and state.own(tx.user_id, id)?.voiding is some(kept)
      and kept == (was.voiding else voiding)
      and result.status is :void
      and result.void_reason == kept.reason
      and result.voided_at == kept.at
  }

  // No other certificate changes.
  claim every lab: Text, other: Text {
    (lab == tx.user_id and other == id)
      or identical(state.filed(lab, other), (old state).filed(lab, other))
  }

  viewer = writer_for(tx)
  var stored = state.find_certificate(viewer, id)
  if stored.voiding is none {
    stored.void(voiding)
    state.put_certificate(viewer, id, stored)
  }

  views.of_certificate(id, stored)
}
