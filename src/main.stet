// A service that certifies calibration gas mixes from analyzer traces. NOTES.md lists the rules
// that must always hold, and README.md says what checks each one.

import codec
import cores
import error
import settings
import system
import server/attachments
import server/auth
import server/config
import server/http
import server/members
import server/private_rows
import server/saved_state
import ./accounts
import ./certificate
import ./certificates
import ./join_code
import ./limits { Limits }
import ./state { database }
import ./uploads
import ./voiding

// So the claim in accounts.stet covers every new account. package.stet rules out other ways.
claim never uses members.sign_up_by_name except [accounts.join]

// With the claims in access.stet, this means that a certificate is only read for its own lab.
claim never uses private_rows.read_as except [state.viewer_for, state.writer_for]

// So the claims in uploads.stet and repeats.stet cover every certificate and every trace that's
// stored.
claim never uses certificate.Certificate.new except [uploads.issue]
claim never uses attachments.create except [uploads.issue]
claim never uses uploads.issue except [uploads.certify]

fn add_routes(edit router: http.Router<Text>) {
  accounts.add_routes(edit router)
  certificates.add_routes(edit router)
  uploads.add_routes(edit router)
  voiding.add_routes(edit router)
  router.health("/healthz", () => true)
}

fn sign_in(request: http.SignInRequest) -> auth.SignIn<Text> {
  members.identify_caller(request, database.members())
}

// The library's own id for a 5xx counts every lab's requests, so a lab is given a random one.
fn error_reply(request: http.Request, failure: error.Error) -> http.Response {
  reply = http.coded_errors(request, failure)
  if failure.status < 500 { return reply }
  id = codec.hex(Random.bytes(16))
  Log.line("x-request-id {id} is request {request.audit_id()}")
  reply.header("x-request-id", id)
}

fn main() { serve(Limits {}) }

// HOSTS lists the names that the server answers to, DATA is the folder for its data, and JOIN_CODE
// is what a lab needs to sign up.
fn serve(limits: Limits) {
  system.private_file_modes()  // so that this machine's other users can't read what it saves
  host = settings.host("HOST") else "127.0.0.1"
  port = settings.port("PORT") else 8080
  http_config = http.Config { max_body: 65_536 }

  // Check the settings first, since opening the data may upgrade it, and that can't be undone.
  http_config.validate(host)
  code = join_code.from_settings()
  options = saved_state.Options { files: limits.quota }
  with saved_state.Store = database.open(options: options),
      settings.Given = settings.give(limits),
      settings.Given = settings.give(code) {
    cores.each(config.core_count(port), _ => {
      http.serve(
        host,
        port,
        http_config,
        sign_in,
        error_reply,
        add_routes,
        store: database.upkeep(),
      )
    })
  }
}
