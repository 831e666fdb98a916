// Listing certificates, and finding a cylinder's.
import json
import server/scenarios { anonymous, kill, move_clock, start }
import ../main { with_server }
import ./replies { has_no_valid_certificate, is_bad_field, pages_of }
import ./requests { fill_fields, minutes_file, send_form, sign_up, upload, upload_minutes, void }

test "certificates are listed in pages, newest first" with scenarios {
  with_server(() => {
    ann = sign_up("ann")
    ids = ["100", "150", "200"].map(bar => upload(ann, pressure_bar: bar).text_at("id"))
    first = ann.get("/certificates?limit=2")
    expect first.int_at("certificates.size") == 2
    expect first.text_at("certificates.0.id") == ids[2]
    second = ann.get("/certificates?limit=2&from={first.text_at("next")}")
    expect second.text_at("certificates.0.id") == ids[0] and second.json_at("next") == "null"
  })
}

test "a page has 1 to 200 certificates" with scenarios {
  with_server(() => {
    ann = sign_up("ann")
    for bar in ["100", "150"] { expect upload(ann, pressure_bar: bar).status() == 201 }
    for limit in ["0", "201", "two"] {
      expect is_bad_field(ann.get("/certificates?limit={limit}"), "limit")
    }

    expect ann.get("/certificates?limit=1").int_at("certificates.size") == 1
    expect ann.get("/certificates?limit=200").json_at("next") == "null"
  })
}

test "a page is full, even of the largest certificates" with scenarios {
  set_time_limit(2m)
  names = List.filled_by(16, i => "{i}".pad_end(254, 'x'))
  var target = json.object()
  for name in names { target = target.put(name, 5) }
  file = minutes_file([List.filled(16, "5").join(","); 4], names.join(","))
  fields = fill_fields(target: target.finish()) + [:field("cylinder", "AB-123")]

  with_server(() => {
    acme = sign_up("acme")
    for i in 0..201 {
      issued = send_form(acme, [:file("trace", "{i}".pad_end(1_024, 'x'), "", file)] + fields)
      expect void(acme, issued.text_at("id"), "𝄞".repeat(500)).status() == 200
    }

    for filter in ["", "status=void", "cylinder=AB-123"] {
      expect pages_of(acme, "{filter}&limit=200").map(page => page.size) == [200, 1]
    }
  })
}

test "the newest certificate is listed first after a restart, with the clock set back"
    with scenarios {
  with_server(() => {
    ann = sign_up("ann")
    expect upload(ann, pressure_bar: "100").status() == 201
    kill()
    move_clock(-1h)
    start([])
    newest = upload(ann)
    expect ann.get("/certificates").json_at("certificates.0") == newest.body
  })
}

test "a list has just the cylinder and the status that are asked for" with scenarios {
  with_server(() => {
    acme = sign_up("acme")
    a = upload_minutes(acme, ["5"; 4], "AB-123").text_at("id")
    unnamed = upload_minutes(acme, ["5"; 4]).text_at("id")
    b = upload_minutes(acme, ["5.1"; 4], "AB-123", a).text_at("id")
    longer = upload_minutes(acme, ["5"; 4], "AB-1234").text_at("id")
    expect void(acme, b).status() == 200
    c = upload_minutes(acme, ["5.2"; 4], "AB-123").text_at("id")

    expect pages_of(acme, "cylinder=ab-123&limit=2") == [[c, b], [a]]
    expect pages_of(acme, "cylinder=%20ab-123%20&limit=3") == [[c, b, a]]
    expect pages_of(acme, "cylinder=AB-123&status=superseded") == [[a]]
    expect pages_of(acme, "status=valid&limit=2") == [[c, longer], [unnamed]]
    expect pages_of(acme, "status=void") == [[b]]
    expect pages_of(acme, "cylinder=AB-1234&status=void") == [[]]
    expect pages_of(sign_up("bo"), each("cylinder=AB-123", "status=valid")) == [[]]
  })
}

test "a list goes on from a certificate that has stopped matching" with scenarios {
  with_server(() => {
    acme = sign_up("acme")
    ids = ["A", "B", "C"].map(serial => upload_minutes(acme, ["5"; 4], serial).text_at("id"))
    next = acme.get("/certificates?status=valid&limit=2").text_at("next")
    expect void(acme, ids[1]).status() == 200
    rest = acme.get("/certificates?status=valid&limit=2&from={next}")
    expect rest.int_at("certificates.size") == 1 and rest.text_at("certificates.0.id") == ids[0]
  })
}

test "a list refuses a bad serial or an unknown status" with scenarios {
  with_server(() => {
    acme = sign_up("acme")
    for serial in ["ZZ_9", "", "%FF", "A&cylinder=B"] {
      expect is_bad_field(acme.get("/certificates?cylinder={serial}"), "cylinder")
    }

    for status in ["old", "", "Valid"] {
      expect is_bad_field(acme.get("/certificates?status={status}"), "status")
    }
  })
}

test "a cylinder is looked up by its serial" with scenarios {
  with_server(() => {
    acme = sign_up("acme")
    issued = upload_minutes(acme, ["5"; 4], " ab-123 ")
    expect upload_minutes(acme, ["5"; 4]).status() == 201
    for serial in ["Ab-123", "%20AB-123%20"] {
      found = acme.get("/cylinders/{serial}")
      expect found.status() == 200 and found.body == issued.body
    }

    for serial in ["ZZ-9", "AB-12", "AB-1234"] { expect has_no_valid_certificate(acme, serial) }
    for serial in ["ZZ_9", "%20", "AB%2F123", "%C3%89", "A".repeat(41)] {
      expect is_bad_field(acme.get("/cylinders/{serial}"), "cylinder")
    }

    expect anonymous().get("/cylinders/AB-123").status() == 401
  })
}
