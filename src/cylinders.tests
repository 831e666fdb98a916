// Scenes of the whole server, about a certificate's cylinder and whether it still stands.
import server/scenarios { Reply, count_writes_containing, stored_rows }
import ./main { with_server }
import ./requests { fill_fields, send_form, settled_trace, sign_up, trace_part, upload_for }

fn is_bad_field(reply: Reply, field: Str) -> Bool {
  reply.status() == 400
    and reply.text_at("error") == "bad_request"
    and reply.text_at("field") == field
}

test "a certificate names its cylinder, and a repeat needs the same one" with scenarios {
  with_server(() => {
    acme = sign_up("acme")
    first = upload_for(acme, ["5"; 4], " ab-123 ")
    expect first.status() == 201 and first.text_at("cylinder") == "AB-123"

    again = upload_for(acme, ["5"; 4], "AB-123")
    expect again.status() == 200 and again.body == first.body

    unnamed = upload_for(acme, ["5"; 4], none)
    expect unnamed.status() == 201 and unnamed.json_at("cylinder") == "null"
    expect unnamed.text_at("id") != first.text_at("id")
    expect upload_for(acme, ["5"; 4], "AB-124").status() == 201
    expect acme.get("/certificates/{first.text_at("id")}").body == first.body
  })
}

test "an upload with a bad serial is refused before its readings are judged" with scenarios {
  with_server(() => {
    acme = sign_up("acme")
    rows_before = stored_rows()
    for serial in ["AB 123", "", "A".repeat(41)] {
      expect is_bad_field(upload_for(acme, ["4.9"; 4], serial), "cylinder")
      expect is_bad_field(upload_for(acme, ["4.9"; 2], serial), "cylinder")
    }

    form = trace_part(settled_trace) + fill_fields()
    twice = send_form(acme, form + [:field("cylinder", "A"), :field("cylinder", "B")])
    expect is_bad_field(twice, "cylinder")

    expect stored_rows() == rows_before and count_writes_containing("60,4.9") == 0
    expect upload_for(acme, ["4.9"; 4], "A".repeat(40)).status() == 201
  })
}
