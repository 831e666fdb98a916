// Scenes of the whole server, about a certificate's cylinder and whether it still stands.
import json
import tasks
import server/scenarios {
  Reply, TestClient, anonymous, count_files_containing, kill, power_loss, start, stored_rows, wait,
}
import ./main { with_server }
import ./scenes/replies {
  has_no_valid_certificate, is_bad_field, is_conflict, is_refusal, is_same_but_for_status, pages_of,
}
import ./scenes/requests {
  co2_target, fill_fields, minutes_file, send_form, sign_up, upload_minutes, void,
}

test "a certificate names its cylinder, and a repeat needs the same one" with scenarios {
  with_server(() => {
    acme = sign_up("acme")
    first = upload_minutes(acme, ["5"; 4], " ab-123 ")
    expect first.status() == 201 and first.text_at("cylinder") == "AB-123"

    again = upload_minutes(acme, ["5"; 4], "AB-123")
    expect again.status() == 200 and again.body == first.body

    unnamed = upload_minutes(acme, ["5"; 4])
    expect unnamed.status() == 201 and unnamed.json_at("cylinder") == "null"
    expect first.text_at("status") == "valid"
    for field in ["replaces", "superseded_by", "void_reason", "voided_at"] {
      expect first.json_at(field) == "null"
    }

    expect unnamed.text_at("id") != first.text_at("id")
    expect upload_minutes(acme, ["5"; 4], "AB-124").status() == 201
    expect acme.get("/certificates/{first.text_at("id")}").body == first.body
  })
}

test "a void certificate keeps its first reason and time, and its upload is refused"
    with scenarios {
  with_server(() => {
    acme = sign_up("acme")
    cylinder: Str? = each("AB-123", none)
    issued = upload_minutes(acme, ["5.1"; 4], cylinder)
    id = issued.text_at("id")
    expect issued.text_at("status") == "valid"
    expect issued.json_at("void_reason") == "null" and issued.json_at("voided_at") == "null"

    wait(1h)
    voided = void(acme, id, " valve leaked ")
    expect voided.status() == 200 and voided.text_at("status") == "void"
    expect voided.text_at("void_reason") == "valve leaked" and voided.is_time_near("voided_at", 0s)
    expect is_same_but_for_status(voided, issued)

    wait(1h)
    power_loss()
    start([])
    again = void(acme, id, "other")
    expect again.status() == 200 and again.body == voided.body
    expect acme.get("/certificates").json_at("certificates.0") == voided.body
    expect acme.get("/certificates/{id}/trace").body == minutes_file(["5.1"; 4])

    expect is_conflict(upload_minutes(acme, ["5.1"; 4], cylinder), "not_valid", id)
    expect count_files_containing("60,5.1") == 1
  })
}

test "a voided upload is certified again under another file name, or for another cylinder"
    with scenarios {
  levels = ["5.01"; 4]
  with_server(() => {
    acme = sign_up("acme")
    issued = upload_minutes(acme, levels, "CD-1")
    id = issued.text_at("id")
    expect issued.status() == 201 and void(acme, id).status() == 200
    expect is_conflict(upload_minutes(acme, levels, "CD-1"), "not_valid", id)

    fields = fill_fields(target: co2_target) + [:field("cylinder", "CD-1")]
    renamed = send_form(acme, [:file("trace", "copy.csv", "", minutes_file(levels))] + fields)
    expect renamed.status() == 201
    expect upload_minutes(acme, levels, "CD-2").status() == 201
  })
}

test "a reason is 1 to 500 characters once it's trimmed" with scenarios {
  with_server(() => {
    acme = sign_up("acme")
    issued = upload_minutes(acme, ["5"; 4])
    id = issued.text_at("id")
    for reason in ["", " ", "\u{3000}\n", "a".repeat(501)] {
      expect is_bad_field(void(acme, id, reason), "reason")
    }

    for body in ["", "\{}", "[]", "leak", `{"reason":null}`, `{"reason":5}`] {
      expect is_bad_field(acme.post("/certificates/{id}/void", body), "reason")
    }

    expect is_bad_field(void(acme, "unknown", ""), "reason")
    expect acme.get("/certificates/{id}").body == issued.body

    reason = each("a", "𝄞".repeat(500))
    expect void(acme, id, " {reason}\u{a0}").text_at("void_reason") == reason
    expect is_bad_field(void(acme, id, ""), "reason")
  })
}

test "voiding ignores other fields and idempotency keys" with scenarios {
  with_server(() => {
    acme = sign_up("acme").with_header("idempotency-key", "always-the-same-key")
    for level in ["5", "5.1"] {
      id = upload_minutes(acme, [level; 4]).text_at("id")
      voided = acme.post("/certificates/{id}/void", `{"reason":"leak","status":"valid"}`)
      expect voided.text_at("id") == id and voided.text_at("status") == "void"
    }
  })
}

test "when voids race, they all get the one reason that was kept" with scenarios {
  with_server(() => {
    acme = sign_up("acme")
    id = upload_minutes(acme, ["5"; 4]).text_at("id")
    replies = simulate(only: [], () => tasks.map_index(3, i => void(acme, id, "reason {i}")))
    kept = acme.get("/certificates/{id}")
    expect kept.text_at("status") == "void" and replies.all(reply => reply.body == kept.body)
  })
}

test "a cylinder is looked up by its serial" with scenarios {
  with_server(() => {
    acme = sign_up("acme")
    issued = upload_minutes(acme, ["5"; 4], " ab-123 ")
    expect upload_minutes(acme, ["5"; 4]).status() == 201
    for serial in ["Ab-123", "%20AB-123%20"] {
      found = acme.get("/cylinders/{serial}")
      expect found.status() == 200 and found.body == issued.body
    }

    for serial in ["ZZ-9", "AB-12", "AB-1234"] { expect has_no_valid_certificate(acme, serial) }
    for serial in ["ZZ_9", "%20", "AB%2F123", "%C3%89", "A".repeat(41)] {
      expect is_bad_field(acme.get("/cylinders/{serial}"), "cylinder")
    }

    expect anonymous().get("/cylinders/AB-123").status() == 401
  })
}

test "a cylinder gets no second certificate until its first is void" with scenarios {
  with_server(() => {
    acme = sign_up("acme")
    first = upload_minutes(acme, ["5"; 4], "AB-123").text_at("id")
    rows_before = stored_rows("certificates")
    expect is_conflict(upload_minutes(acme, ["5.1"; 4], "ab-123"), "already_certified", first)
    expect stored_rows("certificates") == rows_before and count_files_containing("60,5.1") == 0

    expect void(acme, first).status() == 200 and has_no_valid_certificate(acme, "AB-123")
    second = upload_minutes(acme, ["5.1"; 4], "AB-123")
    expect second.status() == 201 and acme.get("/cylinders/AB-123").body == second.body
  })
}

test "a refill supersedes the certificate that it names, which stays as it was" with scenarios {
  with_server(() => {
    acme = sign_up("acme")
    first = upload_minutes(acme, ["5"; 4], "AB-123")
    a = first.text_at("id")
    drifting = upload_minutes(acme, ["5", "5.1", "5.2", "5.3"], "AB-123", a)
    expect is_refusal(drifting, 422, "not_settled")
    expect acme.get("/certificates/{a}").body == first.body

    refill = upload_minutes(acme, ["5.1"; 4], "AB-123", each(a, " {a}\n"))
    expect refill.status() == 201 and refill.text_at("replaces") == a
    expect acme.get("/cylinders/AB-123").body == refill.body

    replaced = acme.get("/certificates/{a}")
    expect replaced.text_at("status") == "superseded" and is_same_but_for_status(replaced, first)
    expect replaced.text_at("superseded_by") == refill.text_at("id")
    expect replaced.json_at("window.components.0.value") == "5.00000000"
    expect replaced.json_at("pressure_bar_at_15c") == "193.291967"
    expect acme.get("/certificates/{a}/trace").body == minutes_file(["5"; 4])

    // A repeat changes nothing, whatever it says that it replaces.
    b = refill.text_at("id")
    expect is_conflict(
      upload_minutes(acme, ["5.1"; 4], "AB-123", "unknown"),
      "already_certified",
      b,
    )
    again = upload_minutes(acme, ["5.1"; 4], "AB-123", each(a, b))
    expect again.status() == 200 and again.body == refill.body
  })
}

test "a repeat isn't told that it replaced a certificate which is still valid" with scenarios {
  with_server(() => {
    acme = sign_up("acme")
    p = upload_minutes(acme, ["5.02"; 4]).text_at("id")
    second = upload_minutes(acme, ["5.03"; 4])
    q = second.text_at("id")
    list_before = acme.get("/certificates").body
    for other in [p, "nope", ""] {
      expect is_conflict(upload_minutes(acme, ["5.03"; 4], replaces: other), "already_certified", q)
    }

    for replaces in [some(q), none] {
      again = upload_minutes(acme, ["5.03"; 4], replaces: replaces)
      expect again.status() == 200 and again.body == second.body
    }

    expect acme.get("/certificates").body == list_before and count_files_containing("60,5.03") == 1
    third = upload_minutes(acme, ["5.04"; 4], replaces: p)
    retry = upload_minutes(acme, ["5.04"; 4], replaces: p)
    expect third.status() == 201 and retry.status() == 200 and retry.body == third.body
  })
}

test "the first conflict that applies refuses an upload, and nothing is stored" with scenarios {
  with_server(() => {
    acme = sign_up("acme")
    a = upload_minutes(acme, ["5"; 4], "AB-123").text_at("id")
    unnamed = upload_minutes(acme, ["5"; 4]).text_at("id")
    b = upload_minutes(acme, ["5.1"; 4], "AB-123", a).text_at("id")
    list_before = acme.get("/certificates").body

    expect is_conflict(upload_minutes(acme, ["5"; 4], "AB-123"), "not_valid", a)
    expect is_conflict(upload_minutes(acme, ["5"; 4], "AB-123", b), "not_valid", a)
    expect is_conflict(upload_minutes(acme, ["5.2"; 4], "AB-123", a), "not_valid", a)
    expect is_conflict(upload_minutes(acme, ["5.2"; 4], "CD-7", a), "not_valid", a)
    expect is_conflict(upload_minutes(acme, ["5.2"; 4], "CD-7", b), "other_cylinder", b)
    expect is_conflict(upload_minutes(acme, ["5.2"; 4], replaces: b), "other_cylinder", b)
    expect is_conflict(upload_minutes(acme, ["5.2"; 4], "AB-123", unnamed), "already_certified", b)
    for id in ["unknown", "", "\u{0}", "a".repeat(100_000)] {
      missing = upload_minutes(acme, ["5.2"; 4], "AB-123", id)
      expect missing.status() == 404 and missing.body == acme.get("/certificates/unknown").body
    }

    expect acme.get("/certificates").body == list_before
    expect count_files_containing("time,CO2") == 3
  })
}

test "a certificate without a cylinder may be replaced by any upload" with scenarios {
  with_server(() => {
    acme = sign_up("acme")
    unnamed = upload_minutes(acme, ["5"; 4]).text_at("id")
    expect upload_minutes(acme, ["5.1"; 4], each("AB-123", none), unnamed).status() == 201
    replaced = acme.get("/certificates/{unnamed}")
    expect replaced.text_at("status") == "superseded" and replaced.json_at("cylinder") == "null"
  })
}

test "voiding brings no certificate back, and a superseded one can be voided" with scenarios {
  with_server(() => {
    acme = sign_up("acme")
    a = upload_minutes(acme, ["5"; 4], "AB-123").text_at("id")
    b = upload_minutes(acme, ["5.1"; 4], "AB-123", a).text_at("id")
    expect void(acme, b).text_at("replaces") == a and has_no_valid_certificate(acme, "AB-123")
    expect is_conflict(upload_minutes(acme, ["5.1"; 4], "AB-123", a), "not_valid", b)
    expect is_conflict(upload_minutes(acme, ["5.2"; 4], "AB-123", b), "not_valid", b)

    latest = upload_minutes(acme, ["5.2"; 4], "AB-123")
    voided = void(acme, a)
    expect voided.text_at("status") == "void" and voided.text_at("superseded_by") == b
    expect latest.status() == 201 and acme.get("/cylinders/AB-123").body == latest.body
  })
}

test "a list has just the cylinder and the status that are asked for" with scenarios {
  with_server(() => {
    acme = sign_up("acme")
    a = upload_minutes(acme, ["5"; 4], "AB-123").text_at("id")
    unnamed = upload_minutes(acme, ["5"; 4]).text_at("id")
    b = upload_minutes(acme, ["5.1"; 4], "AB-123", a).text_at("id")
    longer = upload_minutes(acme, ["5"; 4], "AB-1234").text_at("id")
    expect void(acme, b).status() == 200
    c = upload_minutes(acme, ["5.2"; 4], "AB-123").text_at("id")

    expect pages_of(acme, "cylinder=ab-123&limit=2") == [[c, b], [a]]
    expect pages_of(acme, "cylinder=%20ab-123%20&limit=3") == [[c, b, a]]
    expect pages_of(acme, "cylinder=AB-123&status=superseded") == [[a]]
    expect pages_of(acme, "status=valid&limit=2") == [[c, longer], [unnamed]]
    expect pages_of(acme, "status=void") == [[b]]
    expect pages_of(acme, "cylinder=AB-1234&status=void") == [[]]
    expect pages_of(sign_up("bo"), each("cylinder=AB-123", "status=valid")) == [[]]
  })
}

test "a list goes on from a certificate that has stopped matching" with scenarios {
  with_server(() => {
    acme = sign_up("acme")
    ids = ["A", "B", "C"].map(serial => upload_minutes(acme, ["5"; 4], serial).text_at("id"))
    next = acme.get("/certificates?status=valid&limit=2").text_at("next")
    expect void(acme, ids[1]).status() == 200
    rest = acme.get("/certificates?status=valid&limit=2&from={next}")
    expect rest.int_at("certificates.size") == 1 and rest.text_at("certificates.0.id") == ids[0]
  })
}

test "a list refuses a bad serial or an unknown status" with scenarios {
  with_server(() => {
    acme = sign_up("acme")
    for serial in ["ZZ_9", "", "%FF", "A&cylinder=B"] {
      expect is_bad_field(acme.get("/certificates?cylinder={serial}"), "cylinder")
    }

    for status in ["old", "", "Valid"] {
      expect is_bad_field(acme.get("/certificates?status={status}"), "status")
    }
  })
}

test "a page is full, even of the largest certificates" with scenarios {
  set_time_limit(2m)
  names = List.filled_by(16, i => "{i}".pad_end(254, 'x'))
  var target = json.object()
  for name in names { target = target.put(name, 5) }
  file = minutes_file([List.filled(16, "5").join(","); 4], names.join(","))
  fields = fill_fields(target: target.finish()) + [:field("cylinder", "AB-123")]

  with_server(() => {
    acme = sign_up("acme")
    for i in 0..201 {
      issued = send_form(acme, [:file("trace", "{i}".pad_end(1_024, 'x'), "", file)] + fields)
      expect void(acme, issued.text_at("id"), "𝄞".repeat(500)).status() == 200
    }

    for filter in ["", "status=void", "cylinder=AB-123"] {
      expect pages_of(acme, "{filter}&limit=200").map(page => page.size) == [200, 1]
    }
  })
}

// Sends eight uploads for EF-1 at once. Returns the id of the one that's certified, and the others'
// replies.
fn race(lab: TestClient, tenths: Str, replaces: Str?) -> (Text, List<Reply>) {
  replies = simulate(only: [], () => {
    tasks.map_index(8, i => upload_minutes(lab, ["4.{tenths}{i + 1}"; 4], "EF-1", replaces))
  })

  [winner] = replies.filter(reply => reply.status() == 201) else panic("one is certified")
  (winner.text_at("id"), replies.filter(reply => reply.status() != 201))
}

test "when uploads for a cylinder race, one is certified" with scenarios {
  set_time_limit(5m)
  with_server(() => {
    acme = sign_up("acme")
    (first, too_late) = race(acme, "8", none)
    expect too_late.all(reply => is_conflict(reply, "already_certified", first))
    (second, outdated) = race(acme, "9", first)
    expect outdated.all(reply => is_conflict(reply, "not_valid", first))

    kill()
    start([])
    expect pages_of(acme, "cylinder=EF-1") == [[second, first]]
    expect acme.get("/certificates/{second}").text_at("status") == "valid"
    replaced = acme.get("/certificates/{first}")
    expect replaced.text_at("status") == "superseded"
      and replaced.text_at("superseded_by") == second
  })
}
