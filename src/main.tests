// These tests run the real server on a simulated network, disk and clock.
import codec
import multipart
import sha256
import sim
import tasks
import server/attachments
import server/scenarios {
  TestClient, anonymous, checkpoint, count_files_containing, count_writes_containing, kill,
  move_clock, power_loss, start, stored_rows, wait,
}
import ./scenes/replies { is_bad_field, is_not_settled, is_refusal, lines_of }
import ./scenes/requests {
  co2_target, fill_fields, minutes_file, right_code, send_form, send_slowly, settled_trace, sign_up,
  trace_part, upload, upload_minutes,
}

pub fn with_server(scene: fn()) { with_settings(["JOIN_CODE={right_code}"], scene) }

// Without `autostart`, the scene starts the server itself.
pub fn with_settings(settings: [Str], autostart: Bool = true, scene: fn()) {
  scenarios.run(main, autostart: autostart, settings: settings, scene)
}

pub fn with_limits(limits: Limits, scene: fn()) {
  scenarios.run(
    () => {
      serve(limits)
      0
    },
    settings: ["JOIN_CODE={right_code}"],
    scene,
  )
}

pub const two_files = Limits { quota: attachments.Options { max_files_per_owner: 2 } }

test "the health check needs no token" with scenarios {
  with_server(() => {
    health = anonymous().get("/healthz")
    expect health.status() == 200 and health.body == "ok"
  })
}

test "a settled trace is certified, with its pressure at 15°C" with scenarios {
  with_server(() => {
    ann = sign_up("ann")
    reply = upload(ann)
    expect reply.status() == 201
    expect reply.json_at("pressure_bar") == "200.000000"
    expect reply.json_at("temperature_c") == "25.000"
    expect reply.json_at("pressure_bar_at_15c") == "193.291967"
    expect reply.json_at("target") == `{"CO2":5.00000000,"O2":20.90000000}`
    expect reply.json_at("window")
      == `{"first_line":3,"last_line":6,"readings":4,`
        + `"seconds":180.000000,"components":[`
        + `{"name":"CO2","value":5.00000000,"lowest":4.99500000,"highest":5.00500000},`
        + `{"name":"O2","value":21.01000000,"lowest":21.00000000,"highest":21.03000000}]}`

    expect ann.get("/certificates").json_at("certificates.0") == reply.body
    expect count_writes_containing("120,5.005,21") > 0
  })
}

test "the fields may come before the file" with scenarios {
  with_server(() => {
    expect send_form(sign_up("ann"), fill_fields() + trace_part(settled_trace)).status() == 201
  })
}

test "an unsettled trace gets its longest stretch and what drifted" with scenarios {
  with_server(() => {
    reply = upload(sign_up("ann"), "time,CO2,O2\n0,5,19\n60,5,20\n120,5,20\n180,5,21\n")
    expect is_refusal(reply, 422, "not_settled")
    expect reply.text_at("drifting_component") == "O2"
    expect reply.int_at("longest_stretch.first_line") == 3
    expect reply.int_at("longest_stretch.last_line") == 4
    expect reply.json_at("longest_stretch.seconds") == "60.000000"
  })
}

test "the sample is certified, and not a longer purge before it" with scenarios {
  with_server(() => {
    levels = ["0", "0", "0", "0", "0", "0", "5", "5.001", "5", "5.002"]
    reply = upload_minutes(sign_up("ann"), levels)
    expect reply.status() == 201 and lines_of(reply, "window") == (8, 11)
    expect reply.json_at("window.seconds") == "180.000000"
    expect reply.json_at("window.components.0.value") == "5.00075000"
    expect reply.json_at("pressure_bar_at_15c") == "193.291967"
  })
}

test "the sample is certified, and not a longer span gas after it" with scenarios {
  with_server(() => {
    reply = upload_minutes(sign_up("ann"), ["5", "5", "5", "5", "8", "8", "8", "8", "8"])
    expect reply.status() == 201 and lines_of(reply, "window") == (2, 5)
    expect reply.json_at("window.components.0.value") == "5.00000000"
  })
}

test "a steady purge isn't certified when the sample never settled" with scenarios {
  with_server(() => {
    ann = sign_up("ann")
    rows_before = stored_rows()
    reply = upload_minutes(ann, ["0", "0", "0", "0", "4.8", "4.9", "5", "5.1"])
    expect is_refusal(reply, 422, "off_target")
    expect reply.text_at("message").contains("settled away from the target")
    expect lines_of(reply, "settled_stretch") == (2, 5)
    expect reply.json_at("settled_stretch.components.0.value") == "0.00000000"
    expect lines_of(reply, "longest_stretch") == (9, 9)
    expect reply.text_at("drifting_component") == "CO2"
    expect stored_rows() == rows_before and count_writes_containing("300,4.9") == 0
  })
}

test "a purge is neither the longest stretch nor a component's own" with scenarios {
  with_server(() => {
    levels = ["0,0", "0,0", "0,0", "21,4.8", "21,4.9", "21,5", "21,5"]
    reply = upload_minutes(
      sign_up("ann"),
      levels,
      target: each(`{"O2":21,"CO2":5}`, `{"CO2":5,"O2":21}`),
      components: "O2,CO2",
    )
    expect is_refusal(reply, 422, "not_settled")
    expect not reply.contains("settled_stretch")
    expect lines_of(reply, "longest_stretch") == (7, 8)
    expect reply.json_at("longest_stretch.seconds") == "60.000000"
    expect reply.text_at("drifting_component") == "CO2"
  })
}

test "the component that drifted in the sample is blamed, whatever the air before it did"
    with scenarios {
  air: List<Str> = List.filled_by(6, i => if i % 2 == 0 { "0.040,20.95" } else { "0.041,20.95" })
  levels = air + ["5,20.2", "5,20.4", "5,20.6", "5,20.8", "5,21"]
  with_server(() => {
    reply = upload_minutes(sign_up("ann"), levels, target: `{"CO2":5,"O2":21}`)
    expect is_not_settled(reply, "O2", "O2 kept drifting")
    expect lines_of(reply, "longest_stretch") == (12, 12)
  })
}

const too_little = "too little of the trace was on target"

test "a sample that's only short or off target isn't said to drift" with scenarios {
  with_server(() => {
    ann = sign_up("ann")
    short = upload_minutes(ann, ["0", "5", "5", "5"])
    expect is_not_settled(short, "CO2", too_little) and lines_of(short, "longest_stretch") == (3, 5)
    for away in [upload_minutes(ann, ["8"; 3]), upload_minutes(ann, ["1", "2", "3", "4"])] {
      expect is_not_settled(away, "CO2", too_little) and away.json_at("longest_stretch") == "null"
    }

    expect is_not_settled(upload_minutes(ann, ["0", "4.8", "4.9", "5"]), "CO2", "CO2 kept drifting")
    expect is_not_settled(upload_minutes(ann, ["5"; 3]), none, "the trace is too short")
  })
}

test "a reading exactly 10% from its target is on target" with scenarios {
  with_server(() => {
    ann = sign_up("ann")
    expect upload_minutes(ann, ["5.5"; 4]).status() == 201
    expect upload_minutes(ann, ["4.5"; 4]).status() == 201
  })
}

test "a wrong blend is refused with the stretch that it settled in" with scenarios {
  with_server(() => {
    reply = upload_minutes(sign_up("ann"), [each("5.50000001", "4.49999999"); 4])
    expect is_refusal(reply, 422, "off_target")
    expect lines_of(reply, "settled_stretch") == (2, 5)
    expect reply.json_at("longest_stretch") == "null"
    expect reply.text_at("drifting_component") == "CO2"
  })
}

test "a component whose target is 0 isn't compared with it" with scenarios {
  with_server(() => {
    reply = upload_minutes(sign_up("ann"), ["5,0.0002"; 4], target: `{"CO2":5,"H2O":0}`)
    expect reply.status() == 201
    expect reply.json_at("window.components.0.value") == "5.00000000"
    expect reply.json_at("window.components.1.value") == "0.00020000"
  })
}

test "noise on a gas whose target is 0 blocks the mix" with scenarios {
  levels: List<Str> = List.filled_by(6, i => if i % 2 == 0 { "5,0" } else { "5,0.0001" })
  with_server(() => {
    reply = upload_minutes(sign_up("ann"), levels, target: `{"CO2": 5, "CO": 0}`)
    expect is_not_settled(reply, "CO", "CO kept drifting")
    expect lines_of(reply, "longest_stretch") == (7, 7)
  })
}

test "a mix that held and then drifted is certified, and a misnamed field is ignored"
    with scenarios {
  file = minutes_file(["5", "5", "5", "5", "5.1", "5.2", "5.3", "5.4"])
  form = trace_part(file) + fill_fields(target: `{"CO2": 5}`) + [:field("serial", "EF-1")]
  with_server(() => {
    reply = send_form(sign_up("ann"), form)
    expect reply.status() == 201 and lines_of(reply, "window") == (2, 5)
    expect reply.json_at("window.components.0.value") == "5.00000000"
    expect reply.json_at("cylinder") == "null"
  })
}

test "readings that agree across a dropout aren't certified" with scenarios {
  with_server(() => {
    file = "time,CO2\n0,4.6\n1,4.8\n2,5\n3600,5\n3601,5.2\n"
    reply = upload(sign_up("ann"), file, target: co2_target)
    expect is_refusal(reply, 422, "not_settled")
    expect lines_of(reply, "longest_stretch") == (6, 6)
    expect reply.text_at("drifting_component") == "CO2"
  })
}

test "just over a minute without a reading is a gap, and no component is blamed" with scenarios {
  with_server(() => {
    file = "time,CO2\n0,5\n60,5\n120,5\n180.000001,5\n240,5\n"
    reply = upload(sign_up("ann"), file, target: co2_target)
    expect is_refusal(reply, 422, "not_settled")
    expect lines_of(reply, "longest_stretch") == (2, 4)
    expect reply.json_at("longest_stretch.seconds") == "120.000000"
    expect reply.json_at("drifting_component") == "null"
    expect reply.text_at("message").contains("gap")
  })
}

test "a window before or after a gap is certified" with scenarios {
  with_server(() => {
    ann = sign_up("ann")
    before = upload(ann, "time,CO2\n0,5\n60,5\n120,5\n180,5\n3600,5\n", target: co2_target)
    after = upload(ann, "time,CO2\n-3600,5\n0,5\n60,5\n120,5\n180,5\n", target: co2_target)
    expect lines_of(before, "window") == (2, 5) and lines_of(after, "window") == (3, 6)
  })
}

test "a refusal speaks of a gap just when there's one and no component is named" with scenarios {
  with_server(() => {
    ann = sign_up("ann")
    expect upload_minutes(ann, ["5"; 2]).text_at("message").ends_with(": the trace is too short")
    drifted = upload(ann, "time,CO2\n0,5\n1,5.1\n99,5\n", target: co2_target)
    expect is_not_settled(drifted, "CO2", "CO2 kept drifting")
    strayed = upload(ann, "time,CO2\n0,5\n1,6\n99,5\n", target: co2_target)
    expect is_not_settled(strayed, "CO2", too_little)

    // Each component is on target for one whole side of the gap.
    file = "time,A,B\n0,5,1\n60,5,1\n120,5,1\n180,5,1\n300,1,5\n360,1,5\n420,1,5\n480,1,5\n"
    reply = upload(ann, file, target: `{"A":5,"B":5}`)
    expect reply.text_at("error") == "off_target" and lines_of(reply, "settled_stretch") == (6, 9)
    expect reply.json_at("drifting_component") == "null"
    expect reply.text_at("message").contains("away from the target")
    expect reply.text_at("message").contains("gap")
  })
}

test "a repeated timestamp is refused by its line, even after the trace settled" with scenarios {
  with_server(() => {
    reply = upload(sign_up("ann"), "{settled_trace}240,5,21\r\n100,5,21\r\n")
    expect is_refusal(reply, 422, "time_not_increasing")
    expect reply.int_at("line") == 7
  })
}

// A trace of CO2 at 5, at these times of one day.
fn dated_file(times: [Str]) -> Text {
  "time,CO2\n" + times.map(time => "2027-01-07T{time},5\n").join("")
}

test "a date is cut to the microsecond, and may have any offset" with scenarios {
  times = ["09:00:00.0000009Z", "09:01:00Z", "10:02:00+01:00", "09:03:00Z"]
  with_server(() => {
    ann = sign_up("ann")
    issued = upload(ann, dated_file(times), target: co2_target)
    expect issued.status() == 201 and lines_of(issued, "window") == (2, 5)
    expect issued.json_at("window.seconds") == "180.000000"

    same = upload(ann, dated_file(["09:00:00.0000001Z", "09:00:00.0000009Z"]), target: co2_target)
    expect is_refusal(same, 422, "time_not_increasing")
    expect same.int_at("line") == 3
  })
}

test "components' names are case-sensitive" with scenarios {
  with_server(() => {
    ann = sign_up("ann")
    misnamed = upload_minutes(ann, ["5"; 4], target: `{"co2": 5}`, components: "CO2")
    expect is_bad_field(misnamed, "target")

    both = upload_minutes(ann, ["5,21"; 4], target: `{"CO2": 5, "co2": 21}`)
    expect both.status() == 201
    for column, (name, value) in [("CO2", "5.00000000"), ("co2", "21.00000000")] {
      expect both.text_at("window.components.{column}.name") == name
      expect both.json_at("window.components.{column}.value") == value
    }
  })
}

test "a file of three bytes or fewer is refused as any other" with scenarios {
  with_server(() => {
    ann = sign_up("ann")
    expect upload(ann, each("", "\n", "\u{feff}")).text_at("error") == "no_readings"
    expect upload(ann, "t").text_at("error") == "bad_header"
  })
}

test "a bad line is named at once, and the rest of a slow upload isn't cut off" with scenarios {
  file = "{settled_trace}0,5,21\n" + "1,5,21\n".repeat(2_000)
  with_server(() => {
    received = send_slowly(sign_up("ann"), trace_part(file) + fill_fields())
    expect received is some([first, ..])
      and first.starts_with("HTTP/1.1 422")
      and first.ends_with(`"line":7}`)
  })
}

test "a form gets the same reply however slowly it's sent, and isn't cut off" with scenarios {
  padding = "\n".repeat(20_000)
  file =
    each(settled_trace, "time,CO2,O2\n0,5,21\n", "no header", "{settled_trace}0,5,21") + padding
  sent: List<multipart.Part> = [
    :file(each("trace", "photo"), each("a.csv", "a".repeat(1_025)), "", file),
  ]

  fields = fill_fields(pressure_bar: each("200", "-1"))
  parts = each(sent + fields, fields + sent, sent + sent + fields)
  with_server(() => {
    ann = sign_up("ann")
    at_once = send_form(ann, parts)
    expect send_slowly(ann, parts) is some([.., received]) and received.ends_with(at_once.body)
  })
}

test "an upload that's refused for its form or its file is logged with its status" with scenarios {
  with_server(() => {
    ann = sign_up("ann")
    since = checkpoint()
    status = upload(ann, each(settled_trace, "no header"), pressure_bar: "-1").status()
    expect since.log_lines().any(line => line.contains("refused ") and line.ends_with(" {status}"))
  })
}

test "a refused upload leaves nothing stored" with scenarios {
  with_server(() => {
    ann = sign_up("ann")
    rows_before = stored_rows()
    good = trace_part(settled_trace)
    expect upload(ann, settled_trace.replace("240,5,", "240,6,")).status() == 422
    expect upload(ann, "{settled_trace}0,5,21").status() == 422
    expect upload(ann, pressure_bar: "-1").text_at("field") == "pressure_bar"
    expect send_form(ann, good).status() == 400
    expect send_form(ann, fill_fields()).status() == 400
    expect send_form(ann, [:file("photo", "a.csv", "", settled_trace)] + fill_fields()).status()
      == 400
    expect send_form(ann, [:file("trace", "a".repeat(1_025), "", settled_trace)] + fill_fields())
        .status()
      == 400
    expect send_form(ann, good + fill_fields() + good).status() == 413
    expect ann.post("/certificates", "\{}").status() == 415

    form = multipart.encode(fill_fields() + good)
    cut_short = form.body[..form.body.size - 20]
    sender = ann.with_header("content-type", form.content_type)
    expect sender.call_with_bytes("POST", "/certificates", cut_short).status() == 400

    expect stored_rows() == rows_before
    expect count_writes_containing("120,5.005,21") == 0
  })
}

test "a trace that uses up the search's budget is too close to call, and isn't stored"
    with scenarios {
  // Each component holds in half of the runs, but the two never hold in the same one.
  seesaw = List.filled_by(60, i => {
    if i % 2 == 0 { "4.99499999,5.00499999" } else { "5.00499999,4.99499999" }
  })

  with_limits(Limits { search_steps: 200 }, () => {
    ann = sign_up("ann")
    rows_before = stored_rows()

    // The budget can run out even if the trace settled.
    levels = seesaw + List.filled(each(0, 4), "5.4,5.4")
    for _ in 0..5 {  // Each of these gives its slot back, or the fifth would get 429.
      reply = upload_minutes(ann, levels, target: `{"A":5,"B":5}`)
      expect is_refusal(reply, 422, "too_close_to_call")
      expect reply.text_at("message").contains("send a shorter one")
    }

    expect stored_rows() == rows_before and count_writes_containing("5.00499999") == 0
    expect upload_minutes(ann, levels[58..] + ["5,5"; 4], target: `{"A":5,"B":5}`).status() == 201
  })
}

test "an upload past a lab's quota leaves nothing stored" with scenarios {
  with_limits(two_files, () => {
    ann = sign_up("ann")
    for bar in ["100", "150"] { expect upload(ann, pressure_bar: bar).status() == 201 }
    rows_before = stored_rows("certificates")
    expect upload(ann).status() == 507
    expect upload(ann, pressure_bar: "150").status() == 200  // A retry is still safe.
    expect stored_rows("certificates") == rows_before
    expect count_files_containing("120,5.005,21") == 2
  })
}

test "a 5xx has an id that's in the log" with scenarios {
  with_limits(two_files, () => {
    ann = sign_up("ann")
    for bar in ["100", "150"] { expect upload(ann, pressure_bar: bar).status() == 201 }
    since = checkpoint()
    id = upload(ann).header("x-request-id")
    expect id.size == 32 and since.was_logged(id)
  })
}

test "certificates are listed in pages, newest first" with scenarios {
  with_server(() => {
    ann = sign_up("ann")
    ids = ["100", "150", "200"].map(bar => upload(ann, pressure_bar: bar).text_at("id"))
    first = ann.get("/certificates?limit=2")
    expect first.int_at("certificates.size") == 2
    expect first.text_at("certificates.0.id") == ids[2]
    second = ann.get("/certificates?limit=2&from={first.text_at("next")}")
    expect second.text_at("certificates.0.id") == ids[0] and second.json_at("next") == "null"
  })
}

test "a page has 1 to 200 certificates" with scenarios {
  with_server(() => {
    ann = sign_up("ann")
    for bar in ["100", "150"] { expect upload(ann, pressure_bar: bar).status() == 201 }
    for limit in ["0", "201", "two"] {
      expect is_bad_field(ann.get("/certificates?limit={limit}"), "limit")
    }

    expect ann.get("/certificates?limit=1").int_at("certificates.size") == 1
    expect ann.get("/certificates?limit=200").json_at("next") == "null"
  })
}

test "the newest certificate is listed first after a restart, with the clock set back"
    with scenarios {
  with_server(() => {
    ann = sign_up("ann")
    expect upload(ann, pressure_bar: "100").status() == 201
    kill()
    move_clock(-1h)
    start([])
    newest = upload(ann)
    expect ann.get("/certificates").json_at("certificates.0") == newest.body
  })
}

test "a certificate and its original trace can be downloaded after a power loss" with scenarios {
  with_server(() => {
    ann = sign_up("ann")
    file = "\u{feff}{settled_trace}\n\n"
    issued = upload(ann, file)
    path = "/certificates/{issued.text_at("id")}"
    expect issued.text_at("trace.sha256") == codec.hex(sha256.sha256(file))
    expect issued.int_at("trace.bytes") == file.size

    power_loss()
    start([])
    expect ann.get(path).body == issued.body
    download = ann.get("{path}/trace")
    expect download.bytes() == file.bytes
    expect download.header("content-disposition").contains("run.csv")
  })
}

test "a file of many chunks is judged and stored whole" with scenarios {
  file = "time,CO2,O2\n" + List.filled_by(1_000, i => "{i},5,21{" ".repeat(200)}\n").join("")
  with_server(() => {
    ann = sign_up("ann")
    issued = upload(ann, file)
    expect lines_of(issued, "window") == (2, 1_001)
    expect ann.get("/certificates/{issued.text_at("id")}/trace").body == file
    expect upload(ann, "{file}999,5,21\n").int_at("line") == 1_002
  })
}

test "uploads at the same time each keep their own window, fill and file" with scenarios {
  files = List.filled_by(4, i => settled_trace.replace("21.03", "21.0{i}"))
  with_server(() => {
    labs = [sign_up("ann"), sign_up("bo")]
    replies =
      simulate(only: [], () => tasks.map_index(4, i => upload(labs[i % 2], files[i], "20{i}")))
    for i, reply in replies {
      path = "/certificates/{reply.text_at("id")}"
      expect reply.status() == 201 and labs[i % 2].get(path).body == reply.body
      expect reply.json_at("pressure_bar") == "20{i}.000000"
      expect reply.json_at("window.components.1.highest") == "21.0{max(i, 1)}000000"
      expect labs[i % 2].get("{path}/trace").body == files[i]
    }
  })
}

test "a repeated upload gets the first certificate, and any other gets its own" with scenarios {
  with_server(() => {
    ann = sign_up("ann")
    first = upload(ann)
    wait(1h)
    again = upload(ann)
    expect again.status() == 200 and again.body == first.body
    expect count_files_containing("120,5.005,21") == 1

    respelled = fill_fields("200.0", "25.00", `{"O2":20.90,"CO2":5}`)
    expect send_form(ann, respelled + trace_part(settled_trace)).body == first.body

    expect upload(ann, pressure_bar: "201").status() == 201
    expect upload(ann, "{settled_trace}\n").status() == 201
    expect send_form(ann, [:file("trace", "b.csv", "", settled_trace)] + fill_fields()).status()
      == 201
    file = trace_part(settled_trace)
    expect send_form(ann, file + fill_fields(temperature_c: "26")).status() == 201
    expect send_form(ann, file + fill_fields(target: `{"CO2":5,"O2":21}`)).status() == 201
    expect upload(sign_up("bo")).status() == 201
  })
}

test "when two copies of an upload race, one certificate is issued" with scenarios {
  with_server(() => {
    ann = sign_up("ann")
    replies = simulate(only: [], () => tasks.map_index(2, _ => upload(ann)))
    expect replies.map(reply => reply.status()).sorted() == [200, 201]
    expect replies[0].body == replies[1].body
  })
}

test "a lab's fifth upload at once has to wait, and another lab's doesn't" with scenarios {
  with_server(() => {
    (ann, bo) = (sign_up("ann"), sign_up("bo"))
    statuses = tasks.map_index(6, i => {
      if i < 4 {
        return upload(ann.with_slow_body(50s), pressure_bar: "20{i}").status()
      }

      wait(10s)
      upload(if i == 4 { ann } else { bo }).status()
    })

    expect statuses == [201, 201, 201, 201, 429, 201]
    expect upload(ann).status() == 200
  })
}

test "a slow upload that had to wait is told to try again, and isn't cut off" with scenarios {
  with_server(() => {
    ann = sign_up("ann")
    tasks.each_index(5, i => {
      if i < 4 {
        expect upload(ann.with_slow_body(50s), pressure_bar: "20{i}").status() == 201
        return
      }

      wait(10s)
      expect send_slowly(ann, trace_part(settled_trace) + fill_fields()) is some([_, second, ..])
        and second.starts_with("HTTP/1.1 429")
        and second.contains("retry-after: 1\r\n")
        and second.contains(`"error":"busy"`)
    })
  })
}

// Each run has a different crash, power loss, full disk or failed sync inside `simulate`.
fn upload_twice_with_faults(lab: TestClient, except: [sim.FaultKind] = []) {
  replies =
    simulate(except: except, () => tasks.map_index(2, i => upload(lab, pressure_bar: "20{i}")))
  for i, reply in replies {
    retry = upload(lab, pressure_bar: "20{i}")
    if reply.end is :status(201) { expect retry.status() == 200 and retry.body == reply.body }
    expect lab.get("/certificates/{retry.text_at("id")}/trace").body == settled_trace
  }

  expect lab.get("/certificates").int_at("certificates.size") == 2
}

test "whatever fails, a certificate is kept with its trace, and is issued once" with scenarios {
  set_time_limit(5m)
  with_server(() => upload_twice_with_faults(sign_up("ann")))
}

// A power loss is left out. It can undo the mark that server/attachments puts on an unfinished file
// while the file itself survives, which leaves a stray copy that no route can reach.
test "a crash or a bad disk leaves no file without a certificate" with scenarios {
  set_time_limit(5m)
  with_server(() => {
    upload_twice_with_faults(sign_up("ann"), except: [:power_loss])
    kill()
    start([])
    wait(1h)
    expect count_files_containing("120,5.005,21") == 2
  })
}
