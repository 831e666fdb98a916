// The digits that a certificate states its values to.
import server/scenarios { count_writes_containing, stored_rows }
import ../main { with_server }
import ./replies { is_bad_field, is_refusal, is_too_few_digits, values_in }
import ./requests {
  co2_target, fill_fields, minutes_file, send_form, sign_up, trace_part, upload_minutes,
}

test "a value is stated to the digits that are asked for, and a repeat needs the same ones"
    with scenarios {
  levels = ["4.9951", "5.0013", "4.9987", "5.0021"]
  with_server(() => {
    acme = sign_up("acme")
    four = upload_minutes(acme, levels, digits: "4")
    expect values_in(four) == [4.999] and four.json_at("digits") == "4"
    three = upload_minutes(acme, levels, digits: " 3 ")
    expect values_in(three) == [5] and three.json_at("digits") == "3"
    unrounded = upload_minutes(acme, levels)
    expect values_in(unrounded) == [4.9993] and unrounded.json_at("digits") == "null"

    replies = [four, three, unrounded]
    expect Set.of(replies.map(reply => reply.text_at("id"))).size == 3
    for reply in replies {
      expect reply.status() == 201
      expect reply.int_at("window.first_line") == 2 and reply.int_at("window.last_line") == 5
      expect reply.json_at("window.components.0.lowest") == "4.99510000"
      expect reply.json_at("window.components.0.highest") == "5.00210000"
      expect reply.json_at("pressure_bar_at_15c") == "193.291967"
    }

    again = upload_minutes(acme, levels, digits: "4")
    expect again.status() == 200 and again.body == four.body
    expect upload_minutes(acme, levels).body == unrounded.body
  })
}

test "each component has its own significant digits, and the target isn't rounded" with scenarios {
  (levels, target) = (["0.04125,20.95,0"; 4], `{"CO2": 0.04, "O2": 21, "CO": 0}`)
  with_server(() => {
    acme = sign_up("acme")
    expect values_in(upload_minutes(acme, levels, digits: "3", target: target)) == [0.0413, 21, 0]
    expect values_in(upload_minutes(acme, levels, digits: "2", target: target)) == [0.041, 21, 0]
    expect values_in(upload_minutes(acme, levels, digits: "8", target: target))
      == [0.04125, 20.95, 0]

    issued = upload_minutes(acme, ["20.95"; 4], digits: "2", target: `{"O2": 20.95}`)
    expect issued.json_at("target.O2") == "20.95000000"
  })
}

test "a rounded value may lie outside its readings" with scenarios {
  with_server(() => {
    acme = sign_up("acme")
    pure = upload_minutes(acme, ["99.996"; 4], digits: "4", target: `{"CO2": 100}`)
    expect values_in(pure) == [100] and pure.json_at("window.components.0.highest") == "99.99600000"
    expect values_in(upload_minutes(acme, ["5.1249"; 4], digits: "3")) == [5.12]

    // The readings are on target, though 2.5 and 2.1 wouldn't be.
    expect values_in(upload_minutes(acme, ["2.46"; 4], digits: "2", target: `{"CO2": 2.25}`))
      == [2.5]
    expect values_in(upload_minutes(acme, ["2.14"; 4], digits: "2", target: `{"CO2": 2.35}`))
      == [2.1]
  })
}

test "an upload with bad digits is refused before its readings are judged" with scenarios {
  with_server(() => {
    acme = sign_up("acme")
    rows_before = stored_rows()
    for digits in ["1", "9", "3.5", "03", "three", ""] {
      expect is_bad_field(upload_minutes(acme, ["5"; 4], digits: digits), "digits")
      expect is_bad_field(upload_minutes(acme, ["5"; 2], digits: digits), "digits")
    }

    form = trace_part(minutes_file(["5"; 4])) + fill_fields(target: co2_target)
    twice = send_form(acme, form + [:field("digits", "3"), :field("digits", "3")])
    expect is_bad_field(twice, "digits")
    expect stored_rows() == rows_before and count_writes_containing("time,CO2") == 0
  })
}

test "readings are judged as they were read, and a refusal isn't rounded" with scenarios {
  with_server(() => {
    acme = sign_up("acme")
    for (levels, code) in [
      (["5", "5.02", "5", "5.02"], "not_settled"),
      (["4.95501", "4.96499", "4.95501", "4.96499"], "not_settled"),  // That's within 0.2% of 5.0.
      (["5.5123"; 4], "off_target"),
    ] {
      refusal = upload_minutes(acme, levels, digits: "2")
      expect is_refusal(refusal, 422, code)
      expect refusal.body == upload_minutes(acme, levels).body
    }
  })
}

// These are 0.01004 apart, which is within 0.2% of 5.04 and not of 5.0.
const wide: [Str; 4] = ["5.03498", "5.04502", "5.03498", "5.04502"]

test "no value is stated if its readings didn't hold within 0.2% of it" with scenarios {
  with_server(() => {
    acme = sign_up("acme")
    first = upload_minutes(acme, ["5"; 4], "AB-123")
    a = first.text_at("id")
    rows_before = stored_rows()
    expect is_too_few_digits(upload_minutes(acme, wide, digits: "2"), "CO2")
    for replaces in [none, some(a), some("unknown")] {
      expect is_too_few_digits(upload_minutes(acme, wide, "AB-123", replaces, "2"), "CO2")
    }

    three_gases = wide.map(level => "21,{level},{level}")
    mix = upload_minutes(
      acme,
      three_gases,
      digits: "2",
      target: `{"CO": 5, "CO2": 5, "O2": 21}`,
      components: "O2,CO2,CO",
    )
    expect is_too_few_digits(mix, "CO2")

    expect stored_rows() == rows_before and count_writes_containing("5.03498") == 0
    expect acme.get("/cylinders/AB-123").body == first.body
    expect values_in(upload_minutes(acme, wide, "AB-123", a, "3")) == [5.04]
  })
}

test "a spread of exactly 0.2% of the rounded value holds, and any more doesn't" with scenarios {
  with_server(() => {
    acme = sign_up("acme")
    expect values_in(upload_minutes(acme, ["5.035", "5.045", "5.035", "5.045"], digits: "2")) == [5]
    over = upload_minutes(acme, ["5.035", "5.04500001", "5.035", "5.045"], digits: "2")
    expect is_too_few_digits(over, "CO2")
  })
}
