// Voiding a certificate.
import tasks
import server/scenarios { count_files_containing, power_loss, start, wait }
import ../main { with_server }
import ./replies { has_no_valid_certificate, is_bad_field, is_conflict, is_same_but_for_status }
import ./requests {
  co2_target, fill_fields, minutes_file, send_form, sign_up, upload_minutes, void,
}

test "a void certificate keeps its first reason and time, and its upload is refused"
    with scenarios {
  with_server(() => {
    acme = sign_up("acme")
    cylinder: Str? = each("AB-123", none)
    issued = upload_minutes(acme, ["5.1"; 4], cylinder)
    id = issued.text_at("id")
    expect issued.text_at("status") == "valid"
    expect issued.json_at("void_reason") == "null" and issued.json_at("voided_at") == "null"

    wait(1h)
    voided = void(acme, id, " valve leaked ")
    expect voided.status() == 200 and voided.text_at("status") == "void"
    expect voided.text_at("void_reason") == "valve leaked" and voided.is_time_near("voided_at", 0s)
    expect is_same_but_for_status(voided, issued)

    wait(1h)
    power_loss()
    start([])
    again = void(acme, id, "other")
    expect again.status() == 200 and again.body == voided.body
    expect acme.get("/certificates").json_at("certificates.0") == voided.body
    expect acme.get("/certificates/{id}/trace").body == minutes_file(["5.1"; 4])

    expect is_conflict(upload_minutes(acme, ["5.1"; 4], cylinder), "not_valid", id)
    expect count_files_containing("60,5.1") == 1
  })
}

test "a voided upload is certified again under another file name, or for another cylinder"
    with scenarios {
  levels = ["5.01"; 4]
  with_server(() => {
    acme = sign_up("acme")
    issued = upload_minutes(acme, levels, "CD-1")
    id = issued.text_at("id")
    expect issued.status() == 201 and void(acme, id).status() == 200
    expect is_conflict(upload_minutes(acme, levels, "CD-1"), "not_valid", id)

    fields = fill_fields(target: co2_target) + [:field("cylinder", "CD-1")]
    renamed = send_form(acme, [:file("trace", "copy.csv", "", minutes_file(levels))] + fields)
    expect renamed.status() == 201
    expect upload_minutes(acme, levels, "CD-2").status() == 201
  })
}

test "a reason is 1 to 500 characters once it's trimmed" with scenarios {
  with_server(() => {
    acme = sign_up("acme")
    issued = upload_minutes(acme, ["5"; 4])
    id = issued.text_at("id")
    for reason in ["", " ", "\u{3000}\n", "a".repeat(501)] {
      expect is_bad_field(void(acme, id, reason), "reason")
    }

    for body in ["", "\{}", "[]", "leak", `{"reason":null}`, `{"reason":5}`] {
      expect is_bad_field(acme.post("/certificates/{id}/void", body), "reason")
    }

    expect is_bad_field(void(acme, "unknown", ""), "reason")
    expect acme.get("/certificates/{id}").body == issued.body

    reason = each("a", "𝄞".repeat(500))
    expect void(acme, id, " {reason}\u{a0}").text_at("void_reason") == reason
    expect is_bad_field(void(acme, id, ""), "reason")
  })
}

test "voiding ignores other fields and idempotency keys" with scenarios {
  with_server(() => {
    acme = sign_up("acme").with_header("idempotency-key", "always-the-same-key")
    for level in ["5", "5.1"] {
      id = upload_minutes(acme, [level; 4]).text_at("id")
      voided = acme.post("/certificates/{id}/void", `{"reason":"leak","status":"valid"}`)
      expect voided.text_at("id") == id and voided.text_at("status") == "void"
    }
  })
}

test "voiding brings no certificate back, and a superseded one can be voided" with scenarios {
  with_server(() => {
    acme = sign_up("acme")
    a = upload_minutes(acme, ["5"; 4], "AB-123").text_at("id")
    b = upload_minutes(acme, ["5.1"; 4], "AB-123", a).text_at("id")
    expect void(acme, b).text_at("replaces") == a and has_no_valid_certificate(acme, "AB-123")
    expect is_conflict(upload_minutes(acme, ["5.1"; 4], "AB-123", a), "not_valid", b)
    expect is_conflict(upload_minutes(acme, ["5.2"; 4], "AB-123", b), "not_valid", b)

    latest = upload_minutes(acme, ["5.2"; 4], "AB-123")
    voided = void(acme, a)
    expect voided.text_at("status") == "void" and voided.text_at("superseded_by") == b
    expect latest.status() == 201 and acme.get("/cylinders/AB-123").body == latest.body
  })
}

test "when voids race, they all get the one reason that was kept" with scenarios {
  with_server(() => {
    acme = sign_up("acme")
    id = upload_minutes(acme, ["5"; 4]).text_at("id")
    replies = simulate(only: [], () => tasks.map_index(3, i => void(acme, id, "reason {i}")))
    kept = acme.get("/certificates/{id}")
    expect kept.text_at("status") == "void" and replies.all(reply => reply.body == kept.body)
  })
}
