// A service that certifies calibration gas mixes from analyzer traces. NOTES.md lists the rules
// that must always hold, and README.md says what checks each one.

import cores
import settings
import system
import server/attachments
import server/auth
import server/config
import server/http
import server/members
import server/private_rows
import server/request_ids
import server/saved_state
import ./accounts
import ./certificate
import ./certificates
import ./limits { Limits }
import ./state { database }
import ./uploads

// With the claims in access.stet, this means that a certificate is only read for its own lab.
claim never uses private_rows.read_as except [state.viewer_for, state.writer_for]

// So the claims in uploads.stet cover every certificate and every trace that's stored.
claim never uses certificate.Certificate.new except [uploads.issue]
claim never uses attachments.create except [uploads.issue]
claim never uses uploads.issue except [uploads.certify]

fn add_routes(edit router: http.Router<Text>) {
  accounts.add_routes(edit router)
  certificates.add_routes(edit router)
  uploads.add_routes(edit router)
  router.health("/healthz", () => true)
}

fn sign_in(request: http.SignInRequest) -> auth.SignIn<Text> {
  members.identify_caller(request, database.members())
}

fn main() { serve(Limits {}) }

// HOSTS lists the names that the server answers to, and DATA is the folder for its data.
fn serve(limits: Limits) {
  system.private_file_modes()  // so that this machine's other users can't read what it saves
  host = settings.host("HOST") else "127.0.0.1"
  port = settings.port("PORT") else 8080

  // These ids are random. A 5xx would otherwise get one that counts every lab's requests.
  http_config = http.Config { max_body: 65_536, request_ids: request_ids.Options {} }

  // Check the settings first, since opening the data may upgrade it, and that can't be undone.
  http_config.validate(host)
  options = saved_state.Options { files: limits.quota }
  with saved_state.Store = database.open(options: options), settings.Given = settings.give(limits) {
    cores.each(config.core_count(port), _ => {
      http.serve(
        host,
        port,
        http_config,
        sign_in,
        http.coded_errors,
        add_routes,
        store: database.upkeep(),
      )
    })
  }
}
