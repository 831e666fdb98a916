// Signing up, and logging in and out. An account can't be deleted, since certificates are kept.
import error
import settings
import server/http { Anyone, NoLimit, Request, Response, SignedIn }
import server/members
import server/verbs { Verbs }
import ./join_code { JoinCode }
import ./state { database }

pub fn add_routes(edit router: http.Router<Text>) {
  router.write("POST /logout", log_out)

  // These hash a password, so they get a longer time limit.
  router.with(members.slow, group => {
    group.write("POST /join", join)
    group.write("POST /login", log_in)
  })
}

// server/members limits sign-ups and logins itself.
fn join(_: Anyone<NoLimit>, request: Request) -> Response {
  claim before members.sign_up_by_name(_, _) {
    last Request.header_bytes(request, http.HeaderToRead.of("x-join-code")) returned some(sent)
      and last settings.Given<JoinCode>.get returned code
      and code.is_exactly(sent)
  }

  // A header that's sent twice fails with 400. That isn't the code either.
  given = request.header_bytes("x-join-code") catch error.Error { status: 400, .. } { none }
  if not (given is some(bytes) and settings.Given<JoinCode>.get().admits(bytes)) {
    fail error.forbidden("joining needs the operator's code in X-Join-Code", code: "bad_join_code")
  }

  members.sign_up_by_name(request, database)
}

fn log_in(_: Anyone<NoLimit>, request: Request) -> Response {
  members.log_in_by_name(request, database)
}

fn log_out(caller: SignedIn<Text>, request: Request) -> Response {
  members.log_out(request, caller, database)
}
