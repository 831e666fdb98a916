// Refuses an upload whose form may still be on its way.
import error
import json
import server/http { Request, Response }
import ./trace { BadTrace }
import ./views

// `head` has the status and the headers, and no body.
pub type EarlyRefusal { head: Response, body: List<u8> }
  claim @head.status >= 400

pub fn of_bad_trace(bad: BadTrace) -> EarlyRefusal {
  EarlyRefusal { head: http.json(422, ""), body: json.encode(views.of_bad_trace(bad)).into_bytes() }
}

pub fn of_error(request: Request, failure: error.Error) -> EarlyRefusal {
  whole = http.coded_errors(request, failure)
  body = whole.bytes() else panic("an error's body holds no secret")
  EarlyRefusal { head: http.json(failure.status, "").with_failure(failure), body }
}

// Replies at once, and then discards the rest of the form. Left to itself, the library would hang
// up after a minute, and a client that sends everything before it reads would never see the reply.
pub fn EarlyRefusal.send(self, edit out: http.Stream, request: Request) {
  claim before http.Stream.start_response(_, head, _) { head.status >= 400 }

  // The library doesn't log the status of a reply that's sent this way.
  Log.line("refused {request.audit_id()} {@head.status}")

  // Writing no bytes flushes the reply.
  if not (out.start_response(@head, @body.size) and out.write(@body) and out.write([])) { return }

  // This fails if the client has stopped sending, or the form had ended. Either way it's answered.
  while (out.next_chunk(request) catch _ { none }) is not none {}
}
