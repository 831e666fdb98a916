// Sending an upload again.
import tasks
import server/scenarios { count_files_containing, wait }
import ../main { with_server }
import ./replies { is_conflict, values_in }
import ./requests {
  fill_fields, send_form, settled_trace, sign_up, trace_part, upload, upload_minutes,
}

test "a repeated upload gets the first certificate, and any other gets its own" with scenarios {
  with_server(() => {
    ann = sign_up("ann")
    first = upload(ann)
    wait(1h)
    again = upload(ann)
    expect again.status() == 200 and again.body == first.body
    expect count_files_containing("120,5.005,21") == 1

    respelled = fill_fields("200.0", "25.00", `{"O2":20.90,"CO2":5}`)
    expect send_form(ann, respelled + trace_part(settled_trace)).body == first.body

    expect upload(ann, pressure_bar: "201").status() == 201
    expect upload(ann, "{settled_trace}\n").status() == 201
    expect send_form(ann, [:file("trace", "b.csv", "", settled_trace)] + fill_fields()).status()
      == 201
    file = trace_part(settled_trace)
    expect send_form(ann, file + fill_fields(temperature_c: "26")).status() == 201
    expect send_form(ann, file + fill_fields(target: `{"CO2":5,"O2":21}`)).status() == 201
    expect upload(sign_up("bo")).status() == 201
  })
}

test "a certificate names its cylinder, and a repeat needs the same one" with scenarios {
  with_server(() => {
    acme = sign_up("acme")
    first = upload_minutes(acme, ["5"; 4], " ab-123 ")
    expect first.status() == 201 and first.text_at("cylinder") == "AB-123"

    again = upload_minutes(acme, ["5"; 4], "AB-123")
    expect again.status() == 200 and again.body == first.body

    unnamed = upload_minutes(acme, ["5"; 4])
    expect unnamed.status() == 201 and unnamed.json_at("cylinder") == "null"
    expect first.text_at("status") == "valid"
    for field in ["replaces", "superseded_by", "void_reason", "voided_at"] {
      expect first.json_at(field) == "null"
    }

    expect unnamed.text_at("id") != first.text_at("id")
    expect upload_minutes(acme, ["5"; 4], "AB-124").status() == 201
    expect acme.get("/certificates/{first.text_at("id")}").body == first.body
  })
}

test "a repeat isn't told that it replaced a certificate which is still valid" with scenarios {
  with_server(() => {
    acme = sign_up("acme")
    p = upload_minutes(acme, ["5.02"; 4]).text_at("id")
    second = upload_minutes(acme, ["5.03"; 4])
    q = second.text_at("id")
    list_before = acme.get("/certificates").body
    for other in [p, "nope", ""] {
      expect is_conflict(upload_minutes(acme, ["5.03"; 4], replaces: other), "already_certified", q)
    }

    for replaces in [some(q), none] {
      again = upload_minutes(acme, ["5.03"; 4], replaces: replaces)
      expect again.status() == 200 and again.body == second.body
    }

    expect acme.get("/certificates").body == list_before and count_files_containing("60,5.03") == 1
    third = upload_minutes(acme, ["5.04"; 4], replaces: p)
    retry = upload_minutes(acme, ["5.04"; 4], replaces: p)
    expect third.status() == 201 and retry.status() == 200 and retry.body == third.body
  })
}

test "when two copies of an upload race, one certificate is issued" with scenarios {
  with_server(() => {
    ann = sign_up("ann")
    replies = simulate(only: [], () => tasks.map_index(2, _ => upload(ann)))
    expect replies.map(reply => reply.status()).sorted() == [200, 201]
    expect replies[0].body == replies[1].body
  })
}

test "when copies of an upload race, one is certified for each number of digits" with scenarios {
  with_server(() => {
    acme = sign_up("acme")
    replies = simulate(only: [], () => {
      tasks.map_index(4, i => upload_minutes(acme, ["5.0678"; 4], digits: "{3 + i % 2}"))
    })

    expect replies.map(reply => reply.status()).sorted() == [200, 200, 201, 201]
    expect replies[0].body == replies[2].body and values_in(replies[0]) == [5.07]
    expect replies[1].body == replies[3].body and values_in(replies[1]) == [5.068]
  })
}
