// What a mix's values add up to.
import server/scenarios { Reply, TestClient, count_writes_containing, stored_rows }
import ../main { with_server }
import ./replies { is_impossible, values_in }
import ./requests { sign_up, upload_minutes }

fn upload_halves(
  client: TestClient,
  levels: [Str],
  digits: Str? = none,
  cylinder: Str? = none,
  replaces: Str? = none,
) -> Reply {
  upload_minutes(client, levels, cylinder, replaces, digits, `{"A": 50, "B": 50}`)
}

test "a mix of 110% is refused, and no other window is tried" with scenarios {
  with_server(() => {
    acme = sign_up("acme")
    rows_before = stored_rows()
    expect is_impossible(upload_halves(acme, ["55,55"; 4]), "110.00000000")
    two_levels: List<Str> = List.filled_by(9, i => if i < 4 { "50,50" } else { "55,55" })
    expect is_impossible(upload_halves(acme, two_levels), "110.00000000")
    expect stored_rows() == rows_before and count_writes_containing("55,55") == 0
  })
}

test "an impossible mix is refused whatever it replaces, and supersedes nothing" with scenarios {
  with_server(() => {
    acme = sign_up("acme")
    issued = upload_halves(acme, ["50,50"; 4], cylinder: "AB-1")
    expect issued.status() == 201
    for replaces in [some(issued.text_at("id")), some("nope"), none] {
      reply = upload_halves(acme, ["55,55"; 4], cylinder: "AB-1", replaces: replaces)
      expect is_impossible(reply, "110.00000000")
    }

    expect acme.get("/cylinders/AB-1").body == issued.body
  })
}

test "a mix may add up to 101 before it's rounded, and no more" with scenarios {
  with_server(() => {
    acme = sign_up("acme")
    over = upload_halves(acme, ["50.50000001,50.5"; 4], each(none, "3"))
    expect is_impossible(over, "101.00000001")
    expect upload_halves(acme, ["50.5,50.5"; 4]).status() == 201
    rounded_up = upload_halves(acme, ["50.5,50.5"; 4], "2")
    expect rounded_up.status() == 201 and values_in(rounded_up) == [51, 51]
  })
}

test "an impossible mix comes after the readings' own refusals, and before too few digits"
    with scenarios {
  with_server(() => {
    acme = sign_up("acme")
    expect upload_halves(acme, ["55,55"; 3]).text_at("error") == "not_settled"
    expect upload_halves(acme, ["56,56"; 4]).text_at("error") == "off_target"

    // A's readings are within 0.2% of 50.4, and not of 50.
    expect upload_halves(acme, ["50.3498,50", "50.4502,50", "50.4,50", "50.4,50"], "2")
        .text_at("error")
      == "too_few_digits"
    wide = upload_halves(acme, ["50.3498,51", "50.4502,51", "50.4,51", "50.4,51"], "2")
    expect is_impossible(wide, "101.40000000")
  })
}
