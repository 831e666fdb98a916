// Which readings are certified, and what a refusal says of those that aren't.
import server/scenarios { count_writes_containing, stored_rows }
import ../main { with_server }
import ./replies { is_not_settled, is_refusal, lines_of }
import ./requests {
  co2_target, fill_fields, minutes_file, send_form, sign_up, trace_part, upload, upload_minutes,
}

test "a settled trace is certified, with its pressure at 15°C" with scenarios {
  with_server(() => {
    ann = sign_up("ann")
    reply = upload(ann)
    expect reply.status() == 201
    expect reply.json_at("pressure_bar") == "200.000000"
    expect reply.json_at("temperature_c") == "25.000"
    expect reply.json_at("pressure_bar_at_15c") == "193.291967"
    expect reply.json_at("target") == `{"CO2":5.00000000,"O2":20.90000000}`
    expect reply.json_at("window")
      == `{"first_line":3,"last_line":6,"readings":4,`
        + `"seconds":180.000000,"components":[`
        + `{"name":"CO2","value":5.00000000,"lowest":4.99500000,"highest":5.00500000},`
        + `{"name":"O2","value":21.01000000,"lowest":21.00000000,"highest":21.03000000}]}`

    expect ann.get("/certificates").json_at("certificates.0") == reply.body
    expect count_writes_containing("120,5.005,21") > 0
  })
}

test "an unsettled trace gets its longest stretch and what drifted" with scenarios {
  with_server(() => {
    reply = upload(sign_up("ann"), "time,CO2,O2\n0,5,19\n60,5,20\n120,5,20\n180,5,21\n")
    expect is_refusal(reply, 422, "not_settled")
    expect reply.text_at("drifting_component") == "O2"
    expect reply.int_at("longest_stretch.first_line") == 3
    expect reply.int_at("longest_stretch.last_line") == 4
    expect reply.json_at("longest_stretch.seconds") == "60.000000"
  })
}

test "the sample is certified, and not a longer purge before it" with scenarios {
  with_server(() => {
    levels = ["0", "0", "0", "0", "0", "0", "5", "5.001", "5", "5.002"]
    reply = upload_minutes(sign_up("ann"), levels)
    expect reply.status() == 201 and lines_of(reply, "window") == (8, 11)
    expect reply.json_at("window.seconds") == "180.000000"
    expect reply.json_at("window.components.0.value") == "5.00075000"
    expect reply.json_at("pressure_bar_at_15c") == "193.291967"
  })
}

test "the sample is certified, and not a longer span gas after it" with scenarios {
  with_server(() => {
    reply = upload_minutes(sign_up("ann"), ["5", "5", "5", "5", "8", "8", "8", "8", "8"])
    expect reply.status() == 201 and lines_of(reply, "window") == (2, 5)
    expect reply.json_at("window.components.0.value") == "5.00000000"
  })
}

test "a mix that held and then drifted is certified, and a misnamed field is ignored"
    with scenarios {
  file = minutes_file(["5", "5", "5", "5", "5.1", "5.2", "5.3", "5.4"])
  form = trace_part(file) + fill_fields(target: `{"CO2": 5}`) + [:field("serial", "EF-1")]
  with_server(() => {
    reply = send_form(sign_up("ann"), form)
    expect reply.status() == 201 and lines_of(reply, "window") == (2, 5)
    expect reply.json_at("window.components.0.value") == "5.00000000"
    expect reply.json_at("cylinder") == "null"
  })
}

test "a steady purge isn't certified when the sample never settled" with scenarios {
  with_server(() => {
    ann = sign_up("ann")
    rows_before = stored_rows()
    reply = upload_minutes(ann, ["0", "0", "0", "0", "4.8", "4.9", "5", "5.1"])
    expect is_refusal(reply, 422, "off_target")
    expect reply.text_at("message").contains("settled away from the target")
    expect lines_of(reply, "settled_stretch") == (2, 5)
    expect reply.json_at("settled_stretch.components.0.value") == "0.00000000"
    expect lines_of(reply, "longest_stretch") == (9, 9)
    expect reply.text_at("drifting_component") == "CO2"
    expect stored_rows() == rows_before and count_writes_containing("300,4.9") == 0
  })
}

test "a purge is neither the longest stretch nor a component's own" with scenarios {
  with_server(() => {
    levels = ["0,0", "0,0", "0,0", "21,4.8", "21,4.9", "21,5", "21,5"]
    reply = upload_minutes(
      sign_up("ann"),
      levels,
      target: each(`{"O2":21,"CO2":5}`, `{"CO2":5,"O2":21}`),
      components: "O2,CO2",
    )
    expect is_refusal(reply, 422, "not_settled")
    expect not reply.contains("settled_stretch")
    expect lines_of(reply, "longest_stretch") == (7, 8)
    expect reply.json_at("longest_stretch.seconds") == "60.000000"
    expect reply.text_at("drifting_component") == "CO2"
  })
}

test "the component that drifted in the sample is blamed, whatever the air before it did"
    with scenarios {
  air: List<Str> = List.filled_by(6, i => if i % 2 == 0 { "0.040,20.95" } else { "0.041,20.95" })
  levels = air + ["5,20.2", "5,20.4", "5,20.6", "5,20.8", "5,21"]
  with_server(() => {
    reply = upload_minutes(sign_up("ann"), levels, target: `{"CO2":5,"O2":21}`)
    expect is_not_settled(reply, "O2", "O2 kept drifting")
    expect lines_of(reply, "longest_stretch") == (12, 12)
  })
}

const too_little = "too little of the trace was on target"

test "a sample that's only short or off target isn't said to drift" with scenarios {
  with_server(() => {
    ann = sign_up("ann")
    short = upload_minutes(ann, ["0", "5", "5", "5"])
    expect is_not_settled(short, "CO2", too_little) and lines_of(short, "longest_stretch") == (3, 5)
    for away in [upload_minutes(ann, ["8"; 3]), upload_minutes(ann, ["1", "2", "3", "4"])] {
      expect is_not_settled(away, "CO2", too_little) and away.json_at("longest_stretch") == "null"
    }

    expect is_not_settled(upload_minutes(ann, ["0", "4.8", "4.9", "5"]), "CO2", "CO2 kept drifting")
    expect is_not_settled(upload_minutes(ann, ["5"; 3]), none, "the trace is too short")
  })
}

test "a reading exactly 10% from its target is on target" with scenarios {
  with_server(() => {
    ann = sign_up("ann")
    expect upload_minutes(ann, ["5.5"; 4]).status() == 201
    expect upload_minutes(ann, ["4.5"; 4]).status() == 201
  })
}

test "a wrong blend is refused with the stretch that it settled in" with scenarios {
  with_server(() => {
    reply = upload_minutes(sign_up("ann"), [each("5.50000001", "4.49999999"); 4])
    expect is_refusal(reply, 422, "off_target")
    expect lines_of(reply, "settled_stretch") == (2, 5)
    expect reply.json_at("longest_stretch") == "null"
    expect reply.text_at("drifting_component") == "CO2"
  })
}

test "a component whose target is 0 isn't compared with it" with scenarios {
  with_server(() => {
    reply = upload_minutes(sign_up("ann"), ["5,0.0002"; 4], target: `{"CO2":5,"H2O":0}`)
    expect reply.status() == 201
    expect reply.json_at("window.components.0.value") == "5.00000000"
    expect reply.json_at("window.components.1.value") == "0.00020000"
  })
}

test "noise on a gas whose target is 0 blocks the mix" with scenarios {
  levels: List<Str> = List.filled_by(6, i => if i % 2 == 0 { "5,0" } else { "5,0.0001" })
  with_server(() => {
    reply = upload_minutes(sign_up("ann"), levels, target: `{"CO2": 5, "CO": 0}`)
    expect is_not_settled(reply, "CO", "CO kept drifting")
    expect lines_of(reply, "longest_stretch") == (7, 7)
  })
}

test "readings that agree across a dropout aren't certified" with scenarios {
  with_server(() => {
    file = "time,CO2\n0,4.6\n1,4.8\n2,5\n3600,5\n3601,5.2\n"
    reply = upload(sign_up("ann"), file, target: co2_target)
    expect is_refusal(reply, 422, "not_settled")
    expect lines_of(reply, "longest_stretch") == (6, 6)
    expect reply.text_at("drifting_component") == "CO2"
  })
}

test "just over a minute without a reading is a gap, and no component is blamed" with scenarios {
  with_server(() => {
    file = "time,CO2\n0,5\n60,5\n120,5\n180.000001,5\n240,5\n"
    reply = upload(sign_up("ann"), file, target: co2_target)
    expect is_refusal(reply, 422, "not_settled")
    expect lines_of(reply, "longest_stretch") == (2, 4)
    expect reply.json_at("longest_stretch.seconds") == "120.000000"
    expect reply.json_at("drifting_component") == "null"
    expect reply.text_at("message").contains("gap")
  })
}

test "a window before or after a gap is certified" with scenarios {
  with_server(() => {
    ann = sign_up("ann")
    before = upload(ann, "time,CO2\n0,5\n60,5\n120,5\n180,5\n3600,5\n", target: co2_target)
    after = upload(ann, "time,CO2\n-3600,5\n0,5\n60,5\n120,5\n180,5\n", target: co2_target)
    expect lines_of(before, "window") == (2, 5) and lines_of(after, "window") == (3, 6)
  })
}

test "a refusal speaks of a gap just when there's one and no component is named" with scenarios {
  with_server(() => {
    ann = sign_up("ann")
    expect upload_minutes(ann, ["5"; 2]).text_at("message").ends_with(": the trace is too short")
    drifted = upload(ann, "time,CO2\n0,5\n1,5.1\n99,5\n", target: co2_target)
    expect is_not_settled(drifted, "CO2", "CO2 kept drifting")
    strayed = upload(ann, "time,CO2\n0,5\n1,6\n99,5\n", target: co2_target)
    expect is_not_settled(strayed, "CO2", too_little)

    // Each component is on target for one whole side of the gap.
    file = "time,A,B\n0,5,1\n60,5,1\n120,5,1\n180,5,1\n300,1,5\n360,1,5\n420,1,5\n480,1,5\n"
    reply = upload(ann, file, target: `{"A":5,"B":5}`)
    expect reply.text_at("error") == "off_target" and lines_of(reply, "settled_stretch") == (6, 9)
    expect reply.json_at("drifting_component") == "null"
    expect reply.text_at("message").contains("away from the target")
    expect reply.text_at("message").contains("gap")
  })
}
