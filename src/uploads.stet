// The route that takes a trace and a fill, and issues a certificate if the trace settled.
import codec
import error
import json
import settings
import sha256
import streams
import server/attachments
import server/http { Request, Response, SignedIn }
import server/rules
import server/saved_state
import server/slots
import server/verbs { Verbs }
import ./certificate { Certificate }
import ./clock
import ./early_refusal { EarlyRefusal }
import ./ids
import ./limits { Limits }
import ./repeats { save_once }
import ./search { OutOfSteps }
import ./state { database, is_fit_to_issue }
import ./stretch { Window, is_possible, is_settled_in, is_steady, max_total }
import ./target { is_sample }
import ./trace { BadTrace }
import ./upload_form { Upload, receive }
import ./verdict { Verdict, can_certify, is_longest }
import ./views

const max_upload_bytes = 32 << 20

// The largest upload takes about 100 MB while it's judged.
const max_uploads_per_lab = 4

pub fn add_routes(edit router: http.Router<Text>) {
  options = http.Options {
    max_body: max_upload_bytes,
    stream_body: true,
    time_limit: 30m,
    cpu: 60s,
  }

  router.with(options, group => group.write_stream("POST /certificates", upload))
}

fn upload(caller: SignedIn<Text>, edit out: http.Stream, request: Request) {
  // Only `issue` can store anything. An upload is only refused before that's called, or by it.
  claim never uses files except [issue]
  claim never uses saved_state.Store except [issue]
  claim before http.Stream.send(_, reply) {
    if reply.status < 300 or reply.status == 409 {
      last issue returned saved and identical(reply, saved)
    } else {
      issue never called
    }
  }

  claim before EarlyRefusal.send(_, _, _) { issue never called }
  claim if fails { issue never called or issue failed _ }

  response = certify_in_turn(caller, edit out, request) catch EarlyRefusal(refusal) {
    return refusal.send(edit out, request)
  }

  out.send(response)
}

fn certify_in_turn(caller: SignedIn<Text>, edit out: http.Stream, request: Request) -> Response {
  response = slots.run_when_free("uploads {caller.id}", () => max_uploads_per_lab, 30s, () => {
    certify(caller, edit out, request)
  })

  busy = error.new(429, "too many of your uploads are under way", code: "busy")
  response else fail early_refusal.of_error(request, error.with_retry_after(busy, 1s))
}

fn certify(caller: SignedIn<Text>, edit out: http.Stream, request: Request) -> Response {
  claim receive.calls.size <= 1 and issue.calls.size <= 1

  // What's issued is the form that was received, with the window that its own trace earns.
  claim before issue(_, settled) {
    last receive returned sent
      and identical(settled.sent, sent)
      and is_verdict_on(:settled(settled.window), sent)
  }

  // It's issued just if its trace can be certified, its mix is possible, and it held within 0.2% of
  // the values that would be stated.
  claim if succeeds {
    last receive returned sent
      and last judge returned judged
      and is_verdict_on(judged, sent)
      and (issue called)
        == (judged is :settled(window)
          and is_possible(window)
          and is_steady(stretch.rounded(window, sent.digits)))
  }

  // Eight digits are always enough for that, and so is leaving `digits` out.
  claim if succeeds and last judge returned :settled(window) {
    is_steady(stretch.rounded(window, 8)) and is_steady(stretch.rounded(window, none))
  }

  // `upload` tells from the status whether anything may have been stored.
  claim if succeeds {
    (result.status < 300 or result.status == 409) == (issue called)
  }

  sent = receive(edit out, request) catch e {
    match e {
      BadTrace(bad) => fail early_refusal.of_bad_trace(bad)
      error.Error(failure) => {
        if failure.source is :listener { fail failure }  // No more of the form can be read.
        fail early_refusal.of_error(request, failure)
      }
    }
  }

  match judge(request, sent, settings.Given<Limits>.get().search_steps) {
    :settled(window) => {
      total = window.total()
      if total > max_total {
        return http.json(422, json.encode(views.of_impossible_mix(total)))
      }

      if stretch.rounded(window, sent.digits).first_unsteady() is some(component) {
        return http.json(422, json.encode(views.of_too_few_digits(component)))
      }

      issue(caller, Settled { sent, window })
    }
    :refused(refusal) => http.json(422, json.encode(views.of_refusal(refusal)))
  }
}

// Whether `judged` is settled just if the upload's trace can be certified, and then with its
// longest window.
spec fn is_verdict_on(judged: Verdict, sent: Upload) -> Bool {
  (judged is :settled(_)) == can_certify(sent.trace, sent.fill.target)
    and if judged is :settled(window) { is_longest(window, sent.trace, sent.fill.target) }
}

fn judge(request: Request, sent: Upload, budget: Size) -> Verdict {
  claim if succeeds { is_verdict_on(result, sent) }
  claim if succeeds and result is :settled(window) {
    is_settled_in(window, sent.trace) and is_sample(window, sent.fill.target)
  }

  request.compute(() => {
    verdict.judge(sent.trace, sent.fill.target, budget) catch OutOfSteps(_) {
      fail error.new(
        422,
        "the trace stays at the limit for too long to search, so send a shorter one",
        code: "too_close_to_call",
      )
    }
  })
}

// An upload, and the window of its own trace that it's certified for.
type Settled { sent: read Upload, window: Window }
  claim is_settled_in(@window, @sent.trace) and is_sample(@window, @sent.fill.target)
  claim is_possible(@window) and is_steady(stretch.rounded(@window, @sent.digits))

fn Settled.certificate(self, now: Moment, file: attachments.File) -> Certificate {
  claim is_fit_to_issue(result)

  Certificate(
    now, @sent.fill, @window, @sent.file_name, file, @sent.cylinder, @sent.replaces, @sent.digits,
  )
}

fn issue(caller: SignedIn<Text>, settled: Settled) -> Response {
  // The window, the fill, the cylinder, the digits and the file are all this upload's.
  claim before save_once(_, _, issued, _) {
    issued.window == stretch.rounded(settled.window, settled.sent.digits)
      and issued.digits == settled.sent.digits
      and identical(issued.fill, settled.sent.fill)
      and issued.cylinder == settled.sent.cylinder
      and issued.replaces == settled.sent.replaces
      and issued.trace_name == settled.sent.file_name
      and issued.trace_file.sha256 == codec.hex(sha256.sha256(settled.sent.file))
  }

  claim if succeeds { result.status is 200 | 201 | 409 }
  claim if succeeds {
    any save_once(_, _, _, _) returned reply { identical(result, reply) }
  }

  now = clock.now()
  random = Random.bytes(ids.random_bytes)
  digest = codec.hex(sha256.sha256(settled.sent.file))
  var at: Size = 0
  attachments.create(
    rules.caller(caller),
    caller.id,
    database.upload_folder(),
    settled.sent.file.size,
    () => streams.next_from(settled.sent.file, edit at),
    database,
    (state, tx, file) => {
      if file.sha256 != digest { panic("the stored file isn't the one that was sent") }
      save_once(edit state, tx, settled.certificate(now, file), random)
    },
  )
}
