// Scenes of the whole server, about a certificate's cylinder and whether it still stands.
import tasks
import server/scenarios { Reply, TestClient, count_files_containing, kill, start, stored_rows }
import ./main { with_server }
import ./scenes/replies {
  has_no_valid_certificate, is_conflict, is_refusal, is_same_but_for_status, pages_of,
}
import ./scenes/requests { minutes_file, sign_up, upload_minutes, void }

test "a certificate names its cylinder, and a repeat needs the same one" with scenarios {
  with_server(() => {
    acme = sign_up("acme")
    first = upload_minutes(acme, ["5"; 4], " ab-123 ")
    expect first.status() == 201 and first.text_at("cylinder") == "AB-123"

    again = upload_minutes(acme, ["5"; 4], "AB-123")
    expect again.status() == 200 and again.body == first.body

    unnamed = upload_minutes(acme, ["5"; 4])
    expect unnamed.status() == 201 and unnamed.json_at("cylinder") == "null"
    expect first.text_at("status") == "valid"
    for field in ["replaces", "superseded_by", "void_reason", "voided_at"] {
      expect first.json_at(field) == "null"
    }

    expect unnamed.text_at("id") != first.text_at("id")
    expect upload_minutes(acme, ["5"; 4], "AB-124").status() == 201
    expect acme.get("/certificates/{first.text_at("id")}").body == first.body
  })
}

test "a cylinder gets no second certificate until its first is void" with scenarios {
  with_server(() => {
    acme = sign_up("acme")
    first = upload_minutes(acme, ["5"; 4], "AB-123").text_at("id")
    rows_before = stored_rows("certificates")
    expect is_conflict(upload_minutes(acme, ["5.1"; 4], "ab-123"), "already_certified", first)
    expect stored_rows("certificates") == rows_before and count_files_containing("60,5.1") == 0

    expect void(acme, first).status() == 200 and has_no_valid_certificate(acme, "AB-123")
    second = upload_minutes(acme, ["5.1"; 4], "AB-123")
    expect second.status() == 201 and acme.get("/cylinders/AB-123").body == second.body
  })
}

test "a refill supersedes the certificate that it names, which stays as it was" with scenarios {
  with_server(() => {
    acme = sign_up("acme")
    first = upload_minutes(acme, ["5"; 4], "AB-123")
    a = first.text_at("id")
    drifting = upload_minutes(acme, ["5", "5.1", "5.2", "5.3"], "AB-123", a)
    expect is_refusal(drifting, 422, "not_settled")
    expect acme.get("/certificates/{a}").body == first.body

    refill = upload_minutes(acme, ["5.1"; 4], "AB-123", each(a, " {a}\n"))
    expect refill.status() == 201 and refill.text_at("replaces") == a
    expect acme.get("/cylinders/AB-123").body == refill.body

    replaced = acme.get("/certificates/{a}")
    expect replaced.text_at("status") == "superseded" and is_same_but_for_status(replaced, first)
    expect replaced.text_at("superseded_by") == refill.text_at("id")
    expect replaced.json_at("window.components.0.value") == "5.00000000"
    expect replaced.json_at("pressure_bar_at_15c") == "193.291967"
    expect acme.get("/certificates/{a}/trace").body == minutes_file(["5"; 4])

    // A repeat changes nothing, whatever it says that it replaces.
    b = refill.text_at("id")
    expect is_conflict(
      upload_minutes(acme, ["5.1"; 4], "AB-123", "unknown"),
      "already_certified",
      b,
    )
    again = upload_minutes(acme, ["5.1"; 4], "AB-123", each(a, b))
    expect again.status() == 200 and again.body == refill.body
  })
}

test "a repeat isn't told that it replaced a certificate which is still valid" with scenarios {
  with_server(() => {
    acme = sign_up("acme")
    p = upload_minutes(acme, ["5.02"; 4]).text_at("id")
    second = upload_minutes(acme, ["5.03"; 4])
    q = second.text_at("id")
    list_before = acme.get("/certificates").body
    for other in [p, "nope", ""] {
      expect is_conflict(upload_minutes(acme, ["5.03"; 4], replaces: other), "already_certified", q)
    }

    for replaces in [some(q), none] {
      again = upload_minutes(acme, ["5.03"; 4], replaces: replaces)
      expect again.status() == 200 and again.body == second.body
    }

    expect acme.get("/certificates").body == list_before and count_files_containing("60,5.03") == 1
    third = upload_minutes(acme, ["5.04"; 4], replaces: p)
    retry = upload_minutes(acme, ["5.04"; 4], replaces: p)
    expect third.status() == 201 and retry.status() == 200 and retry.body == third.body
  })
}

test "the first conflict that applies refuses an upload, and nothing is stored" with scenarios {
  with_server(() => {
    acme = sign_up("acme")
    a = upload_minutes(acme, ["5"; 4], "AB-123").text_at("id")
    unnamed = upload_minutes(acme, ["5"; 4]).text_at("id")
    b = upload_minutes(acme, ["5.1"; 4], "AB-123", a).text_at("id")
    list_before = acme.get("/certificates").body

    expect is_conflict(upload_minutes(acme, ["5"; 4], "AB-123"), "not_valid", a)
    expect is_conflict(upload_minutes(acme, ["5"; 4], "AB-123", b), "not_valid", a)
    expect is_conflict(upload_minutes(acme, ["5.2"; 4], "AB-123", a), "not_valid", a)
    expect is_conflict(upload_minutes(acme, ["5.2"; 4], "CD-7", a), "not_valid", a)
    expect is_conflict(upload_minutes(acme, ["5.2"; 4], "CD-7", b), "other_cylinder", b)
    expect is_conflict(upload_minutes(acme, ["5.2"; 4], replaces: b), "other_cylinder", b)
    expect is_conflict(upload_minutes(acme, ["5.2"; 4], "AB-123", unnamed), "already_certified", b)
    for id in ["unknown", "", "\u{0}", "a".repeat(100_000)] {
      missing = upload_minutes(acme, ["5.2"; 4], "AB-123", id)
      expect missing.status() == 404 and missing.body == acme.get("/certificates/unknown").body
    }

    expect acme.get("/certificates").body == list_before
    expect count_files_containing("time,CO2") == 3
  })
}

test "a certificate without a cylinder may be replaced by any upload" with scenarios {
  with_server(() => {
    acme = sign_up("acme")
    unnamed = upload_minutes(acme, ["5"; 4]).text_at("id")
    expect upload_minutes(acme, ["5.1"; 4], each("AB-123", none), unnamed).status() == 201
    replaced = acme.get("/certificates/{unnamed}")
    expect replaced.text_at("status") == "superseded" and replaced.json_at("cylinder") == "null"
  })
}

// Sends eight uploads for EF-1 at once. Returns the id of the one that's certified, and the others'
// replies.
fn race(lab: TestClient, tenths: Str, replaces: Str?) -> (Text, List<Reply>) {
  replies = simulate(only: [], () => {
    tasks.map_index(8, i => upload_minutes(lab, ["4.{tenths}{i + 1}"; 4], "EF-1", replaces))
  })

  [winner] = replies.filter(reply => reply.status() == 201) else panic("one is certified")
  (winner.text_at("id"), replies.filter(reply => reply.status() != 201))
}

test "when uploads for a cylinder race, one is certified" with scenarios {
  set_time_limit(5m)
  with_server(() => {
    acme = sign_up("acme")
    (first, too_late) = race(acme, "8", none)
    expect too_late.all(reply => is_conflict(reply, "already_certified", first))
    (second, outdated) = race(acme, "9", first)
    expect outdated.all(reply => is_conflict(reply, "not_valid", first))

    kill()
    start([])
    expect pages_of(acme, "cylinder=EF-1") == [[second, first]]
    expect acme.get("/certificates/{second}").text_at("status") == "valid"
    replaced = acme.get("/certificates/{first}")
    expect replaced.text_at("status") == "superseded"
      and replaced.text_at("superseded_by") == second
  })
}
