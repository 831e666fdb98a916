// No lab sees or changes another's certificates, and no reply depends on them.
import json
import server/access_test { Customer }
import server/request_search
import server/scenarios { anonymous, as_user, move_clock }
import server/two_worlds
import ../main { two_files, with_limits, with_server }
import ./replies { has_no_valid_certificate }
import ./requests { log_in, sign_up, upload, upload_minutes, void }

test "another lab can't see a certificate or its trace" with scenarios {
  with_server(() => {
    path = "/certificates/{upload(sign_up("ann")).text_at("id")}"
    bo = sign_up("bo")
    expect bo.get("/certificates").int_at("certificates.size") == 0
    expect bo.get(path).status() == 404 and bo.get("{path}/trace").status() == 404
  })
}

test "only a certificate's own lab can void it" with scenarios {
  with_server(() => {
    (acme, bo) = (sign_up("acme"), sign_up("bo"))
    issued = upload_minutes(acme, ["5"; 4], "AB-123")
    id = issued.text_at("id")
    expect void(anonymous(), id).status() == 401
    expect void(bo, id).status() == 404 and void(bo, id).body == void(bo, "unknown").body
    expect acme.get("/certificates/{id}").body == issued.body
  })
}

test "a lab can't replace another lab's certificate, or tell that it exists" with scenarios {
  with_server(() => {
    (acme, bo) = (sign_up("acme"), sign_up("bo"))
    issued = upload_minutes(acme, ["5.2"; 4], "AB-123")
    cylinder: Str? = each("AB-123", none)
    reply = upload_minutes(bo, ["5"; 4], cylinder, issued.text_at("id"))
    expect reply.status() == 404
      and reply.body == upload_minutes(bo, ["5"; 4], cylinder, "unknown").body
    expect acme.get("/cylinders/AB-123").body == issued.body
  })
}

test "each lab's serials are its own" with scenarios {
  with_server(() => {
    (acme, bo) = (sign_up("acme"), sign_up("bo"))
    issued = upload_minutes(acme, ["5.2"; 4], "AB-123")
    expect has_no_valid_certificate(bo, "AB-123")
    other = upload_minutes(bo, ["5.2"; 4], "AB-123")
    expect other.status() == 201 and bo.get("/cylinders/AB-123").body == other.body
    expect acme.get("/cylinders/AB-123").body == issued.body
  })
}

fn set_up_lab(name: Str) -> Customer {
  owner = sign_up(name)

  // The access test knows a leak by the lab's name, so that goes in the trace, as a component.
  (file, target) = ("time,{name}\n0,5\n60,5\n120,5\n180,5\n", json.object().put(name, 5).finish())
  expect upload(owner, file, target: target, cylinder: "{name}-1").status() == 201
  expect owner.get("/cylinders/{name}-1").status() == 200
  reason = "{name} mistyped it"
  expect void(owner, upload(owner, file, "20", target).text_at("id"), reason).status() == 200
  spare = as_user(name).with_login(log_in(name, "{name} password"))
  Customer { people: [owner], leavers: [(spare, spare.new_request("POST", "/logout", ""))] }
}

test "each route keeps labs apart" with scenarios {
  set_time_limit(5m)
  access_test.run(with_server, set_up_lab)
}

test "no sequence of requests breaks a rule" (seed: request_search.Seed) with scenarios {
  request_search.run(with_server, seed, set_up_lab)
}

// Ann's secret is an upload that Bo sends too, and that falls between his own certificates.
test "no reply to a lab depends on another lab's certificate" with scenarios {
  set_time_limit(5m)
  clock_change = each(0s, -30s, -1h)
  two_worlds.run(with_server, worlds => {
    // Ann's keys sort after Bo's, so a walk from the newest would meet hers first.
    (bo, ann) = (sign_up("bo"), sign_up("ann"))
    expect upload(bo, pressure_bar: "100").status() == 201
    _ = worlds.secretly(owner: ann, outsiders: [bo, anonymous()], () => upload(ann))

    // With the clock set back, an id has to be counted on from an earlier one.
    move_clock(clock_change)
    expect upload(bo).status() == 201
    expect upload(bo).status() == 200
    expect void(bo, upload(bo).text_at("id")).status() == 200
    next = bo.get("/certificates?limit=1").text_at("next")
    expect bo.get("/certificates?limit=1&from={next}").json_at("next") == "null"
  })
}

test "no reply to a lab depends on what another lab does with the same serial" with scenarios {
  set_time_limit(5m)
  two_worlds.run(with_server, worlds => {
    (bo, ann) = (sign_up("bo"), sign_up("ann"))
    first = upload_minutes(bo, ["5"; 4], "AB-1").text_at("id")
    anns = upload_minutes(ann, ["5"; 4], "AB-2").text_at("id")
    _ = worlds.secretly(owner: ann, outsiders: [bo, anonymous()], () => {
      expect upload_minutes(ann, ["5.1"; 4], "AB-2", anns).status() == 201
      void(ann, anns)
    })

    move_clock(-30s)
    expect upload_minutes(bo, ["5.1"; 4], "AB-2", anns).status() == 404
    expect upload_minutes(bo, ["5.1"; 4], "AB-2").status() == 201
    expect upload_minutes(bo, ["5.1"; 4], "AB-1", first).status() == 201
    expect void(bo, first).status() == 200
    worlds.also_get([
      "/cylinders/AB-2",
      "/certificates?cylinder=AB-2&limit=1",
      "/certificates?status=valid&limit=1",
      "/certificates?status=void&limit=1",
    ])
  })
}

test "a lab's refusal at its quota doesn't depend on another lab's upload" with scenarios {
  set_time_limit(5m)
  two_worlds.run(
    scene => with_limits(two_files, scene),
    worlds => {
      (ann, bo) = (sign_up("ann"), sign_up("bo"))

      // A server's first upload is slower, so it has to be the same one in both worlds.
      expect upload(bo, pressure_bar: "100").status() == 201

      _ = worlds.secretly(owner: ann, outsiders: [bo], () => upload(ann))
      last = upload(bo, pressure_bar: "150")
      expect last.status() == 201
      expect upload(bo).status() == 507
      expect void(bo, last.text_at("id")).status() == 200
    },
  )
}
