// These tests run the real server on a simulated network, disk and clock.
import codec
import sha256
import sim
import tasks
import server/attachments
import server/scenarios {
  TestClient, anonymous, checkpoint, count_files_containing, count_writes_containing, kill,
  move_clock, power_loss, start, stored_rows, wait,
}
import ./scenes/replies { is_bad_field, is_refusal }
import ./scenes/requests {
  fill_fields, right_code, send_form, send_slowly, settled_trace, sign_up, trace_part, upload,
  upload_minutes,
}

pub fn with_server(scene: fn()) { with_settings(["JOIN_CODE={right_code}"], scene) }

// Without `autostart`, the scene starts the server itself.
pub fn with_settings(settings: [Str], autostart: Bool = true, scene: fn()) {
  scenarios.run(main, autostart: autostart, settings: settings, scene)
}

pub fn with_limits(limits: Limits, scene: fn()) {
  scenarios.run(
    () => {
      serve(limits)
      0
    },
    settings: ["JOIN_CODE={right_code}"],
    scene,
  )
}

pub const two_files = Limits { quota: attachments.Options { max_files_per_owner: 2 } }

test "the health check needs no token" with scenarios {
  with_server(() => {
    health = anonymous().get("/healthz")
    expect health.status() == 200 and health.body == "ok"
  })
}

test "a trace that uses up the search's budget is too close to call, and isn't stored"
    with scenarios {
  // Each component holds in half of the runs, but the two never hold in the same one.
  seesaw = List.filled_by(60, i => {
    if i % 2 == 0 { "4.99499999,5.00499999" } else { "5.00499999,4.99499999" }
  })

  with_limits(Limits { search_steps: 200 }, () => {
    ann = sign_up("ann")
    rows_before = stored_rows()

    // The budget can run out even if the trace settled.
    levels = seesaw + List.filled(each(0, 4), "5.4,5.4")
    for _ in 0..5 {  // Each of these gives its slot back, or the fifth would get 429.
      reply = upload_minutes(ann, levels, target: `{"A":5,"B":5}`)
      expect is_refusal(reply, 422, "too_close_to_call")
      expect reply.text_at("message").contains("send a shorter one")
    }

    expect stored_rows() == rows_before and count_writes_containing("5.00499999") == 0
    expect upload_minutes(ann, levels[58..] + ["5,5"; 4], target: `{"A":5,"B":5}`).status() == 201
  })
}

test "an upload past a lab's quota leaves nothing stored" with scenarios {
  with_limits(two_files, () => {
    ann = sign_up("ann")
    for bar in ["100", "150"] { expect upload(ann, pressure_bar: bar).status() == 201 }
    rows_before = stored_rows("certificates")
    expect upload(ann).status() == 507
    expect upload(ann, pressure_bar: "150").status() == 200  // A retry is still safe.
    expect stored_rows("certificates") == rows_before
    expect count_files_containing("120,5.005,21") == 2
  })
}

test "a 5xx has an id that's in the log" with scenarios {
  with_limits(two_files, () => {
    ann = sign_up("ann")
    for bar in ["100", "150"] { expect upload(ann, pressure_bar: bar).status() == 201 }
    since = checkpoint()
    id = upload(ann).header("x-request-id")
    expect id.size == 32 and since.was_logged(id)
  })
}

test "certificates are listed in pages, newest first" with scenarios {
  with_server(() => {
    ann = sign_up("ann")
    ids = ["100", "150", "200"].map(bar => upload(ann, pressure_bar: bar).text_at("id"))
    first = ann.get("/certificates?limit=2")
    expect first.int_at("certificates.size") == 2
    expect first.text_at("certificates.0.id") == ids[2]
    second = ann.get("/certificates?limit=2&from={first.text_at("next")}")
    expect second.text_at("certificates.0.id") == ids[0] and second.json_at("next") == "null"
  })
}

test "a page has 1 to 200 certificates" with scenarios {
  with_server(() => {
    ann = sign_up("ann")
    for bar in ["100", "150"] { expect upload(ann, pressure_bar: bar).status() == 201 }
    for limit in ["0", "201", "two"] {
      expect is_bad_field(ann.get("/certificates?limit={limit}"), "limit")
    }

    expect ann.get("/certificates?limit=1").int_at("certificates.size") == 1
    expect ann.get("/certificates?limit=200").json_at("next") == "null"
  })
}

test "the newest certificate is listed first after a restart, with the clock set back"
    with scenarios {
  with_server(() => {
    ann = sign_up("ann")
    expect upload(ann, pressure_bar: "100").status() == 201
    kill()
    move_clock(-1h)
    start([])
    newest = upload(ann)
    expect ann.get("/certificates").json_at("certificates.0") == newest.body
  })
}

test "a certificate and its original trace can be downloaded after a power loss" with scenarios {
  with_server(() => {
    ann = sign_up("ann")
    file = "\u{feff}{settled_trace}\n\n"
    issued = upload(ann, file)
    path = "/certificates/{issued.text_at("id")}"
    expect issued.text_at("trace.sha256") == codec.hex(sha256.sha256(file))
    expect issued.int_at("trace.bytes") == file.size

    power_loss()
    start([])
    expect ann.get(path).body == issued.body
    download = ann.get("{path}/trace")
    expect download.bytes() == file.bytes
    expect download.header("content-disposition").contains("run.csv")
  })
}

test "a repeated upload gets the first certificate, and any other gets its own" with scenarios {
  with_server(() => {
    ann = sign_up("ann")
    first = upload(ann)
    wait(1h)
    again = upload(ann)
    expect again.status() == 200 and again.body == first.body
    expect count_files_containing("120,5.005,21") == 1

    respelled = fill_fields("200.0", "25.00", `{"O2":20.90,"CO2":5}`)
    expect send_form(ann, respelled + trace_part(settled_trace)).body == first.body

    expect upload(ann, pressure_bar: "201").status() == 201
    expect upload(ann, "{settled_trace}\n").status() == 201
    expect send_form(ann, [:file("trace", "b.csv", "", settled_trace)] + fill_fields()).status()
      == 201
    file = trace_part(settled_trace)
    expect send_form(ann, file + fill_fields(temperature_c: "26")).status() == 201
    expect send_form(ann, file + fill_fields(target: `{"CO2":5,"O2":21}`)).status() == 201
    expect upload(sign_up("bo")).status() == 201
  })
}

test "when two copies of an upload race, one certificate is issued" with scenarios {
  with_server(() => {
    ann = sign_up("ann")
    replies = simulate(only: [], () => tasks.map_index(2, _ => upload(ann)))
    expect replies.map(reply => reply.status()).sorted() == [200, 201]
    expect replies[0].body == replies[1].body
  })
}

test "a lab's fifth upload at once has to wait, and another lab's doesn't" with scenarios {
  with_server(() => {
    (ann, bo) = (sign_up("ann"), sign_up("bo"))
    statuses = tasks.map_index(6, i => {
      if i < 4 {
        return upload(ann.with_slow_body(50s), pressure_bar: "20{i}").status()
      }

      wait(10s)
      upload(if i == 4 { ann } else { bo }).status()
    })

    expect statuses == [201, 201, 201, 201, 429, 201]
    expect upload(ann).status() == 200
  })
}

test "a slow upload that had to wait is told to try again, and isn't cut off" with scenarios {
  with_server(() => {
    ann = sign_up("ann")
    tasks.each_index(5, i => {
      if i < 4 {
        expect upload(ann.with_slow_body(50s), pressure_bar: "20{i}").status() == 201
        return
      }

      wait(10s)
      expect send_slowly(ann, trace_part(settled_trace) + fill_fields()) is some([_, second, ..])
        and second.starts_with("HTTP/1.1 429")
        and second.contains("retry-after: 1\r\n")
        and second.contains(`"error":"busy"`)
    })
  })
}

// Each run has a different crash, power loss, full disk or failed sync inside `simulate`.
fn upload_twice_with_faults(lab: TestClient, except: [sim.FaultKind] = []) {
  replies =
    simulate(except: except, () => tasks.map_index(2, i => upload(lab, pressure_bar: "20{i}")))
  for i, reply in replies {
    retry = upload(lab, pressure_bar: "20{i}")
    if reply.end is :status(201) { expect retry.status() == 200 and retry.body == reply.body }
    expect lab.get("/certificates/{retry.text_at("id")}/trace").body == settled_trace
  }

  expect lab.get("/certificates").int_at("certificates.size") == 2
}

test "whatever fails, a certificate is kept with its trace, and is issued once" with scenarios {
  set_time_limit(5m)
  with_server(() => upload_twice_with_faults(sign_up("ann")))
}

// A power loss is left out. It can undo the mark that server/attachments puts on an unfinished file
// while the file itself survives, which leaves a stray copy that no route can reach.
test "a crash or a bad disk leaves no file without a certificate" with scenarios {
  set_time_limit(5m)
  with_server(() => {
    upload_twice_with_faults(sign_up("ann"), except: [:power_loss])
    kill()
    start([])
    wait(1h)
    expect count_files_containing("120,5.005,21") == 2
  })
}
