// What the scenes ask of the server's replies.
import json
import server/scenarios { Reply, TestClient }
import ../trace { Percent }
import ../views { CertificateView }

pub fn is_refusal(reply: Reply, status: Int, code: Str) -> Bool {
  reply.status() == status and reply.text_at("error") == code
}

pub fn is_bad_field(reply: Reply, field: Str) -> Bool {
  is_refusal(reply, 400, "bad_request") and reply.text_at("field") == field
}

pub fn is_bad_join_code(reply: Reply) -> Bool { is_refusal(reply, 403, "bad_join_code") }

pub fn is_conflict(reply: Reply, code: Str, id: Str) -> Bool {
  is_refusal(reply, 409, code) and reply.text_at("certificate") == id
}

pub fn is_not_settled(reply: Reply, component: Str?, reason: Str) -> Bool {
  is_refusal(reply, 422, "not_settled")
    and reply.json_at("drifting_component") == (component.map(name => json.quote(name)) else "null")
    and reply.text_at("message").ends_with(": {reason}")
}

pub fn is_impossible(reply: Reply, total: Str) -> Bool {
  is_refusal(reply, 422, "impossible_mix") and reply.json_at("total") == total
}

pub fn is_too_few_digits(reply: Reply, component: Str) -> Bool {
  is_refusal(reply, 422, "too_few_digits") and reply.text_at("component") == component
}

pub fn has_no_valid_certificate(lab: TestClient, serial: Str) -> Bool {
  is_refusal(lab.get("/cylinders/{serial}"), 404, "no_valid_certificate")
}

// The first and last lines of the stretch in one of a reply's fields.
pub fn lines_of(reply: Reply, field: Str) -> (Int, Int) {
  (reply.int_at("{field}.first_line"), reply.int_at("{field}.last_line"))
}

pub fn values_in(reply: Reply) -> List<Percent> {
  json.decode<CertificateView>(reply.body).window.components.map(it => it.value)
}

// Whether the two replies agree on all that superseding and voiding leave alone.
pub fn is_same_but_for_status(one: Reply, other: Reply) -> Bool {
  fields = [
    "id", "cylinder", "replaces", "issued_at", "pressure_bar", "temperature_c",
    "pressure_bar_at_15c", "target", "digits", "window", "trace",
  ]
  fields.all(field => one.json_at(field) == other.json_at(field))
}

// Returns the ids on each page of a list.
pub fn pages_of(lab: TestClient, query: Str) -> List<List<Text>> {
  var pages = List<List<Text>>(), from = ""
  loop {
    page = lab.get("/certificates?{query}&from={from}")
    pages.push(
      List.filled_by(page.int_at("certificates.size"), i => page.text_at("certificates.{i}.id"))
    )
    if page.json_at("next") == "null" { return pages }
    from = page.text_at("next")
  }
}
