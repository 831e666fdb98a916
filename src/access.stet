// Who may see what. Each account is a lab, which sees only its own certificates.
import error
import server/http
import server/private_rows { Private, Reader }
import server/saved_state { Tx }
import ./certificate { Certificate }
import ./state { State }

// Who is asking. The field is private, so that handlers can't read a row themselves.
pub check Viewer { reader: Reader }

pub fn viewer_for(caller: http.SignedIn<Text>) -> Viewer {
  claim result.reader.owner == caller.id

  Viewer { reader: private_rows.read_as(caller.id) }
}

// Who a change is for, which a handler can't set.
pub fn writer_for(tx: Tx) -> Viewer {
  claim result.reader.owner == tx.user_id

  Viewer { reader: private_rows.read_as(tx.user_id) }
}

pub fn Viewer.lab(self) -> Str { @reader.owner }

// Returns none if the certificate is another lab's.
pub fn read_certificate(viewer: Viewer, stored: Private<Certificate>) -> Certificate? {
  claim if result is not none { stored.owner == viewer.reader.owner }

  stored.read(viewer.reader)
}

// Another lab's certificate gets 404, as if it didn't exist.
pub fn find_certificate(state: State, viewer: Viewer, id: Str) -> Certificate {
  stored = error.found(state.certificates.get((viewer.lab(), id)))
  error.found(read_certificate(viewer, stored))
}

pub fn newest_id(state: State, viewer: Viewer) -> Text? {
  state.certificates.all().under(viewer.lab()).reversed().limit(1).keys().first()?.1
}
