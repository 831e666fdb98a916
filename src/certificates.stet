// The routes that show a lab its certificates.
import error
import json { Json }
import system
import server/attachments
import server/http { Request, SignedIn }
import server/private_rows { Private }
import server/store
import server/verbs { Verbs }
import ./certificate { Certificate, Status }
import ./serial as serials
import ./state { database, State, Viewer, read_certificate, viewer_for }
import ./views { CertificateView }

pub fn add_routes(edit router: http.Router<Text>) {
  router.read("GET /certificates", list)
  router.read("GET /certificates/:id", show)
  router.stream("GET /certificates/:id/trace", download_trace)
  router.read("GET /cylinders/:serial*", show_valid)
}

data Page { certificates: List<CertificateView>, next: Text? }
Page is Json { writes_null = true }

type PageSize = Int where 1 <= it <= 200
data PageQuery { from: Text = "", limit: PageSize = 50, cylinder: Text?, status: Text? }
PageQuery is http.Query { null_is_none = false }  // So an empty filter is refused, and not ignored.

// Lists the newest first.
fn list(caller: SignedIn<Text>, request: Request, query: PageQuery) -> Page {
  cylinder = query.cylinder.map(text => serials.parse(text))
  status = query.status.map(name => {
    error.check_field("status", Status.from_name(name), "must be valid, superseded or void")
  })

  database.read(request, state => {
    viewer = viewer_for(caller)
    if cylinder is none and status is none {
      return page_of(state.newest_first(viewer), viewer, query)
    }

    page_of(state.matching(viewer, cylinder, status), viewer, query)
  })
}

fn page_of<Order: store.Order<(Text, Text), Private<Certificate>, store.InMemory>>(
  take walk: store.Iter<(Text, Text), Private<Certificate>, store.InMemory, Order>,
  viewer: Viewer,
  query: PageQuery,
) -> Page {
  // By default a page ends early if its items are large. A full one is a few megabytes at most.
  page = walk.page(
    query.from,
    query.limit,
    ((_, id), stored) => views.of_certificate(id, try read_certificate(viewer, stored)),
    max_bytes: system.no_limit,
  )

  Page { certificates: page.items, next: page.next }
}

fn show(caller: SignedIn<Text>, request: Request, id: Str) -> CertificateView {
  views.of_certificate(id, find(caller, request, id))
}

// The serial may have slashes, so that it's refused for them as for any other character.
fn show_valid(
  caller: SignedIn<Text>,
  request: Request,
  serial: http.WithSlashes,
) -> CertificateView {
  cylinder = serials.parse(serial.text)
  database.read(request, state => valid_certificate(state, viewer_for(caller), cylinder))
}

fn valid_certificate(state: State, viewer: Viewer, cylinder: Str) -> CertificateView {
  claim succeeds == any id: Text {
    state.is_valid_for(viewer.lab(), id, cylinder) and state.own(viewer.lab(), id) is not none
  }

  claim if succeeds {
    state.is_valid_for(viewer.lab(), result.id, cylinder)
      and result.cylinder == cylinder
      and views.is_shown_valid(result)
  }

  id = state.find_valid(viewer, cylinder)
    else fail error.new(404, "the cylinder has no valid certificate", code: "no_valid_certificate")
  views.of_certificate(id, state.find_certificate(viewer, id))
}

fn download_trace(caller: SignedIn<Text>, edit out: http.Stream, request: Request, id: Str) {
  issued = find(caller, request, id)
  folder = database.upload_folder()
  attachments.send(request, folder, issued.trace_file, "text/csv", issued.trace_name, edit out)
}

fn find(caller: SignedIn<Text>, request: Request, id: Str) -> Certificate {
  database.read(request, state => state.find_certificate(viewer_for(caller), id))
}
