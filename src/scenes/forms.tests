// Reading an upload's form and its file, and refusing a flawed one.
import multipart
import tasks
import server/scenarios { checkpoint, count_writes_containing, stored_rows }
import ../main { with_server }
import ./replies { is_bad_field, is_refusal, lines_of }
import ./requests {
  co2_target, fill_fields, send_form, send_slowly, settled_trace, sign_up, trace_part, upload,
  upload_minutes,
}

test "the fields may come before the file" with scenarios {
  with_server(() => {
    expect send_form(sign_up("ann"), fill_fields() + trace_part(settled_trace)).status() == 201
  })
}

test "components' names are case-sensitive" with scenarios {
  with_server(() => {
    ann = sign_up("ann")
    misnamed = upload_minutes(ann, ["5"; 4], target: `{"co2": 5}`, components: "CO2")
    expect is_bad_field(misnamed, "target")

    both = upload_minutes(ann, ["5,21"; 4], target: `{"CO2": 5, "co2": 21}`)
    expect both.status() == 201
    for column, (name, value) in [("CO2", "5.00000000"), ("co2", "21.00000000")] {
      expect both.text_at("window.components.{column}.name") == name
      expect both.json_at("window.components.{column}.value") == value
    }
  })
}

test "an upload with a bad serial is refused before its readings are judged" with scenarios {
  with_server(() => {
    acme = sign_up("acme")
    rows_before = stored_rows()
    for serial in ["AB 123", "", "A".repeat(41)] {
      expect is_bad_field(upload_minutes(acme, ["4.9"; 4], serial), "cylinder")
      expect is_bad_field(upload_minutes(acme, ["4.9"; 2], serial), "cylinder")
    }

    form = trace_part(settled_trace) + fill_fields()
    twice = send_form(acme, form + [:field("cylinder", "A"), :field("cylinder", "B")])
    expect is_bad_field(twice, "cylinder")

    expect stored_rows() == rows_before and count_writes_containing("60,4.9") == 0
    expect upload_minutes(acme, ["4.9"; 4], "A".repeat(40)).status() == 201
  })
}

test "a repeated timestamp is refused by its line, even after the trace settled" with scenarios {
  with_server(() => {
    reply = upload(sign_up("ann"), "{settled_trace}240,5,21\r\n100,5,21\r\n")
    expect is_refusal(reply, 422, "time_not_increasing")
    expect reply.int_at("line") == 7
  })
}

// A trace of CO2 at 5, at these times of one day.
fn dated_file(times: [Str]) -> Text {
  "time,CO2\n" + times.map(time => "2027-01-07T{time},5\n").join("")
}

test "a date is cut to the microsecond, and may have any offset" with scenarios {
  times = ["09:00:00.0000009Z", "09:01:00Z", "10:02:00+01:00", "09:03:00Z"]
  with_server(() => {
    ann = sign_up("ann")
    issued = upload(ann, dated_file(times), target: co2_target)
    expect issued.status() == 201 and lines_of(issued, "window") == (2, 5)
    expect issued.json_at("window.seconds") == "180.000000"

    same = upload(ann, dated_file(["09:00:00.0000001Z", "09:00:00.0000009Z"]), target: co2_target)
    expect is_refusal(same, 422, "time_not_increasing")
    expect same.int_at("line") == 3
  })
}

test "a file of three bytes or fewer is refused as any other" with scenarios {
  with_server(() => {
    ann = sign_up("ann")
    expect upload(ann, each("", "\n", "\u{feff}")).text_at("error") == "no_readings"
    expect upload(ann, "t").text_at("error") == "bad_header"
  })
}

test "a file of many chunks is judged and stored whole" with scenarios {
  file = "time,CO2,O2\n" + List.filled_by(1_000, i => "{i},5,21{" ".repeat(200)}\n").join("")
  with_server(() => {
    ann = sign_up("ann")
    issued = upload(ann, file)
    expect lines_of(issued, "window") == (2, 1_001)
    expect ann.get("/certificates/{issued.text_at("id")}/trace").body == file
    expect upload(ann, "{file}999,5,21\n").int_at("line") == 1_002
  })
}

test "uploads at the same time each keep their own window, fill and file" with scenarios {
  files = List.filled_by(4, i => settled_trace.replace("21.03", "21.0{i}"))
  with_server(() => {
    labs = [sign_up("ann"), sign_up("bo")]
    replies =
      simulate(only: [], () => tasks.map_index(4, i => upload(labs[i % 2], files[i], "20{i}")))
    for i, reply in replies {
      path = "/certificates/{reply.text_at("id")}"
      expect reply.status() == 201 and labs[i % 2].get(path).body == reply.body
      expect reply.json_at("pressure_bar") == "20{i}.000000"
      expect reply.json_at("window.components.1.highest") == "21.0{max(i, 1)}000000"
      expect labs[i % 2].get("{path}/trace").body == files[i]
    }
  })
}

test "a bad line is named at once, and the rest of a slow upload isn't cut off" with scenarios {
  file = "{settled_trace}0,5,21\n" + "1,5,21\n".repeat(2_000)
  with_server(() => {
    received = send_slowly(sign_up("ann"), trace_part(file) + fill_fields())
    expect received is some([first, ..])
      and first.starts_with("HTTP/1.1 422")
      and first.ends_with(`"line":7}`)
  })
}

test "a form gets the same reply however slowly it's sent, and isn't cut off" with scenarios {
  padding = "\n".repeat(20_000)
  file =
    each(settled_trace, "time,CO2,O2\n0,5,21\n", "no header", "{settled_trace}0,5,21") + padding
  sent: List<multipart.Part> = [
    :file(each("trace", "photo"), each("a.csv", "a".repeat(1_025)), "", file),
  ]

  fields = fill_fields(pressure_bar: each("200", "-1"))
  parts = each(sent + fields, fields + sent, sent + sent + fields)
  with_server(() => {
    ann = sign_up("ann")
    at_once = send_form(ann, parts)
    expect send_slowly(ann, parts) is some([.., received]) and received.ends_with(at_once.body)
  })
}

test "an upload that's refused for its form or its file is logged with its status" with scenarios {
  with_server(() => {
    ann = sign_up("ann")
    since = checkpoint()
    status = upload(ann, each(settled_trace, "no header"), pressure_bar: "-1").status()
    expect since.log_lines().any(line => line.contains("refused ") and line.ends_with(" {status}"))
  })
}

test "a refused upload leaves nothing stored" with scenarios {
  with_server(() => {
    ann = sign_up("ann")
    rows_before = stored_rows()
    good = trace_part(settled_trace)
    expect upload(ann, settled_trace.replace("240,5,", "240,6,")).status() == 422
    expect upload(ann, "{settled_trace}0,5,21").status() == 422
    expect upload(ann, pressure_bar: "-1").text_at("field") == "pressure_bar"
    expect send_form(ann, good).status() == 400
    expect send_form(ann, fill_fields()).status() == 400
    expect send_form(ann, [:file("photo", "a.csv", "", settled_trace)] + fill_fields()).status()
      == 400
    expect send_form(ann, [:file("trace", "a".repeat(1_025), "", settled_trace)] + fill_fields())
        .status()
      == 400
    expect send_form(ann, good + fill_fields() + good).status() == 413
    expect ann.post("/certificates", "\{}").status() == 415

    form = multipart.encode(fill_fields() + good)
    cut_short = form.body[..form.body.size - 20]
    sender = ann.with_header("content-type", form.content_type)
    expect sender.call_with_bytes("POST", "/certificates", cut_short).status() == 400

    expect stored_rows() == rows_before
    expect count_writes_containing("120,5.005,21") == 0
  })
}
