// A cylinder's one valid certificate, and the uploads that replace it.
import tasks
import server/scenarios { Reply, TestClient, count_files_containing, kill, start, stored_rows }
import ../main { with_server }
import ./replies {
  has_no_valid_certificate, is_conflict, is_refusal, is_same_but_for_status, pages_of, values_in,
}
import ./requests { minutes_file, sign_up, upload_minutes, void }

test "a cylinder gets no second certificate until its first is void" with scenarios {
  with_server(() => {
    acme = sign_up("acme")
    first = upload_minutes(acme, ["5"; 4], "AB-123").text_at("id")
    rows_before = stored_rows("certificates")
    expect is_conflict(upload_minutes(acme, ["5.1"; 4], "ab-123"), "already_certified", first)
    expect stored_rows("certificates") == rows_before and count_files_containing("60,5.1") == 0

    expect void(acme, first).status() == 200 and has_no_valid_certificate(acme, "AB-123")
    second = upload_minutes(acme, ["5.1"; 4], "AB-123")
    expect second.status() == 201 and acme.get("/cylinders/AB-123").body == second.body
  })
}

test "a refill supersedes the certificate that it names, which stays as it was" with scenarios {
  with_server(() => {
    acme = sign_up("acme")
    first = upload_minutes(acme, ["5"; 4], "AB-123")
    a = first.text_at("id")
    drifting = upload_minutes(acme, ["5", "5.1", "5.2", "5.3"], "AB-123", a)
    expect is_refusal(drifting, 422, "not_settled")
    expect acme.get("/certificates/{a}").body == first.body

    refill = upload_minutes(acme, ["5.1"; 4], "AB-123", each(a, " {a}\n"))
    expect refill.status() == 201 and refill.text_at("replaces") == a
    expect acme.get("/cylinders/AB-123").body == refill.body

    replaced = acme.get("/certificates/{a}")
    expect replaced.text_at("status") == "superseded" and is_same_but_for_status(replaced, first)
    expect replaced.text_at("superseded_by") == refill.text_at("id")
    expect replaced.json_at("window.components.0.value") == "5.00000000"
    expect replaced.json_at("pressure_bar_at_15c") == "193.291967"
    expect acme.get("/certificates/{a}/trace").body == minutes_file(["5"; 4])

    // A repeat changes nothing, whatever it says that it replaces.
    b = refill.text_at("id")
    expect is_conflict(
      upload_minutes(acme, ["5.1"; 4], "AB-123", "unknown"),
      "already_certified",
      b,
    )
    again = upload_minutes(acme, ["5.1"; 4], "AB-123", each(a, b))
    expect again.status() == 200 and again.body == refill.body
  })
}

test "the first conflict that applies refuses an upload, and nothing is stored" with scenarios {
  with_server(() => {
    acme = sign_up("acme")
    a = upload_minutes(acme, ["5"; 4], "AB-123").text_at("id")
    unnamed = upload_minutes(acme, ["5"; 4]).text_at("id")
    b = upload_minutes(acme, ["5.1"; 4], "AB-123", a).text_at("id")
    list_before = acme.get("/certificates").body

    expect is_conflict(upload_minutes(acme, ["5"; 4], "AB-123"), "not_valid", a)
    expect is_conflict(upload_minutes(acme, ["5"; 4], "AB-123", b), "not_valid", a)
    expect is_conflict(upload_minutes(acme, ["5.2"; 4], "AB-123", a), "not_valid", a)
    expect is_conflict(upload_minutes(acme, ["5.2"; 4], "CD-7", a), "not_valid", a)
    expect is_conflict(upload_minutes(acme, ["5.2"; 4], "CD-7", b), "other_cylinder", b)
    expect is_conflict(upload_minutes(acme, ["5.2"; 4], replaces: b), "other_cylinder", b)
    expect is_conflict(upload_minutes(acme, ["5.2"; 4], "AB-123", unnamed), "already_certified", b)
    for id in ["unknown", "", "\u{0}", "a".repeat(100_000)] {
      missing = upload_minutes(acme, ["5.2"; 4], "AB-123", id)
      expect missing.status() == 404 and missing.body == acme.get("/certificates/unknown").body
    }

    expect acme.get("/certificates").body == list_before
    expect count_files_containing("time,CO2") == 3
  })
}

test "a certificate without a cylinder may be replaced by any upload" with scenarios {
  with_server(() => {
    acme = sign_up("acme")
    unnamed = upload_minutes(acme, ["5"; 4]).text_at("id")
    expect upload_minutes(acme, ["5.1"; 4], each("AB-123", none), unnamed).status() == 201
    replaced = acme.get("/certificates/{unnamed}")
    expect replaced.text_at("status") == "superseded" and replaced.json_at("cylinder") == "null"
  })
}

// Sends eight uploads for EF-1 at once. Returns the id of the one that's certified, and the others'
// replies.
fn race(lab: TestClient, tenths: Str, replaces: Str?) -> (Text, List<Reply>) {
  replies = simulate(only: [], () => {
    tasks.map_index(8, i => upload_minutes(lab, ["4.{tenths}{i + 1}"; 4], "EF-1", replaces))
  })

  [winner] = replies.filter(reply => reply.status() == 201) else panic("one is certified")
  (winner.text_at("id"), replies.filter(reply => reply.status() != 201))
}

test "when uploads for a cylinder race, one is certified" with scenarios {
  set_time_limit(5m)
  with_server(() => {
    acme = sign_up("acme")
    (first, too_late) = race(acme, "8", none)
    expect too_late.all(reply => is_conflict(reply, "already_certified", first))
    (second, outdated) = race(acme, "9", first)
    expect outdated.all(reply => is_conflict(reply, "not_valid", first))

    kill()
    start([])
    expect pages_of(acme, "cylinder=EF-1") == [[second, first]]
    expect acme.get("/certificates/{second}").text_at("status") == "valid"
    replaced = acme.get("/certificates/{first}")
    expect replaced.text_at("status") == "superseded"
      and replaced.text_at("superseded_by") == second
  })
}

test "other digits take a replacement, and each certificate keeps its values" with scenarios {
  levels = ["5.0678"; 4]
  with_server(() => {
    acme = sign_up("acme")
    first = upload_minutes(acme, levels, "AB-123", digits: "4")
    expect first.status() == 201 and values_in(first) == [5.068]
    a = first.text_at("id")
    expect is_conflict(upload_minutes(acme, levels, "AB-123", digits: "3"), "already_certified", a)
    second = upload_minutes(acme, levels, "AB-123", a, "3")
    expect second.status() == 201 and values_in(second) == [5.07]

    kill()
    start([])
    expect acme.get("/cylinders/AB-123").body == second.body
    replaced = acme.get("/certificates/{a}")
    expect replaced.text_at("status") == "superseded" and values_in(replaced) == [5.068]
    for query in ["", "cylinder=AB-123"] {
      expect acme.get("/certificates?{query}").json_at("certificates.1") == replaced.body
    }

    voided = void(acme, a)
    expect values_in(voided) == [5.068] and voided.int_at("digits") == 4
    expect acme.get("/certificates/{second.text_at("id")}/trace").body == minutes_file(levels)
  })
}

// Uploads the same trace for AB-123 each time.
fn restate(client: TestClient, digits: Str?, replaces: Str?) -> Reply {
  upload_minutes(client, ["5.0678"; 4], "AB-123", replaces, digits)
}

test "a cylinder can go back to its earlier digits, unless they were voided" with scenarios {
  with_server(() => {
    acme = sign_up("acme")
    a = restate(acme, "4", none).text_at("id")
    b = restate(acme, "3", a).text_at("id")
    expect is_conflict(restate(acme, "4", none), "not_valid", a)
    back = restate(acme, "4", b)
    expect back.status() == 201 and values_in(back) == [5.068]
    c = back.text_at("id")
    expect c != a and acme.get("/certificates/{b}").text_at("superseded_by") == c
    expect acme.get("/certificates/{a}").text_at("superseded_by") == b

    kill()
    start([])
    for again in [restate(acme, "4", b), restate(acme, "4", none)] {
      expect again.status() == 200 and again.body == back.body
    }

    expect is_conflict(restate(acme, "3", a), "not_valid", b)

    expect void(acme, b).status() == 200
    expect is_conflict(restate(acme, "3", c), "not_valid", b)
    refill = upload_minutes(acme, ["5.1"; 4], "AB-123", c, "4")
    expect refill.status() == 201
    expect is_conflict(restate(acme, "4", refill.text_at("id")), "not_valid", c)
    expect acme.get("/cylinders/AB-123").body == refill.body
  })
}

test "an upload with no cylinder can go back to having no digits" with scenarios {
  levels = ["5.0678"; 4]
  with_server(() => {
    acme = sign_up("acme")
    first = upload_minutes(acme, levels)
    a = first.text_at("id")
    second = upload_minutes(acme, levels, replaces: a, digits: "3")
    b = second.text_at("id")
    back = upload_minutes(acme, levels, replaces: b)
    c = back.text_at("id")
    expect [first, second, back].all(reply => reply.status() == 201) and c != a and c != b
    expect back.json_at("digits") == "null" and values_in(back) == [5.0678]

    again = upload_minutes(acme, levels, replaces: b)
    expect again.status() == 200 and again.body == back.body
    expect is_conflict(upload_minutes(acme, levels, replaces: a), "already_certified", c)
  })
}

type Pick = Int where 0 <= it < 3

test "any other digits are one replacement away, and no request adds a second certificate" (
  picks: [Pick; 8],
) with scenarios {
  choices: [Str?; 3] = [none, "3", "4"]
  with_server(() => {
    acme = sign_up("acme")
    var sent: List<(Pick, Text?)> = [(0, none)], valid = restate(acme, none, none).text_at("id")
    for pick in picks {
      if sent.last()?.0 == pick { continue }
      reply = restate(acme, choices[pick], valid)
      expect reply.status() == 201 and reply.json_at("digits") == (choices[pick] else "null")
      sent.push((pick, valid))
      valid = reply.text_at("id")

      for (earlier, replaces) in sent {
        expect restate(acme, choices[earlier], replaces).status() is 200 | 409
      }

      expect acme.get("/certificates").int_at("certificates.size") == sent.size
      expect acme.get("/certificates?status=valid").json_at("certificates") == "[{reply.body}]"
    }
  })
}

test "when requests to go back race, one is certified" with scenarios {
  with_server(() => {
    acme = sign_up("acme")
    b = restate(acme, "3", restate(acme, "4", none).text_at("id")).text_at("id")
    replies = simulate(only: [], () => tasks.map_index(3, _ => restate(acme, "4", b)))
    expect replies.map(reply => reply.status()).sorted() == [200, 200, 201]
    expect replies.all(reply => reply.body == acme.get("/cylinders/AB-123").body)
  })
}
