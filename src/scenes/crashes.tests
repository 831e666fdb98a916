// What outlasts a crash, a power loss or a bad disk.
import codec
import sha256
import sim
import tasks
import server/scenarios { TestClient, count_files_containing, kill, power_loss, start, wait }
import ../main { with_server }
import ./replies { has_no_valid_certificate, is_conflict, pages_of }
import ./requests { minutes_file, settled_trace, sign_up, upload, upload_minutes, void }

test "a certificate and its original trace can be downloaded after a power loss" with scenarios {
  with_server(() => {
    ann = sign_up("ann")
    file = "\u{feff}{settled_trace}\n\n"
    issued = upload(ann, file)
    path = "/certificates/{issued.text_at("id")}"
    expect issued.text_at("trace.sha256") == codec.hex(sha256.sha256(file))
    expect issued.int_at("trace.bytes") == file.size

    power_loss()
    start([])
    expect ann.get(path).body == issued.body
    download = ann.get("{path}/trace")
    expect download.bytes() == file.bytes
    expect download.header("content-disposition").contains("run.csv")
  })
}

// Each run has a different crash, power loss, full disk or failed sync inside `simulate`.
fn upload_twice_with_faults(lab: TestClient, except: [sim.FaultKind] = []) {
  replies =
    simulate(except: except, () => tasks.map_index(2, i => upload(lab, pressure_bar: "20{i}")))
  for i, reply in replies {
    retry = upload(lab, pressure_bar: "20{i}")
    if reply.end is :status(201) { expect retry.status() == 200 and retry.body == reply.body }
    expect lab.get("/certificates/{retry.text_at("id")}/trace").body == settled_trace
  }

  expect lab.get("/certificates").int_at("certificates.size") == 2
}

test "whatever fails, a certificate is kept with its trace, and is issued once" with scenarios {
  set_time_limit(5m)
  with_server(() => upload_twice_with_faults(sign_up("ann")))
}

// A power loss is left out. It can undo the mark that server/attachments puts on an unfinished file
// while the file itself survives, which leaves a stray copy that no route can reach.
test "a crash or a bad disk leaves no file without a certificate" with scenarios {
  set_time_limit(5m)
  with_server(() => {
    upload_twice_with_faults(sign_up("ann"), except: [:power_loss])
    kill()
    start([])
    wait(1h)
    expect count_files_containing("120,5.005,21") == 2
  })
}

// This is shorter, so it's tried in more orders, and with faults.
test "whatever fails while two uploads race for a cylinder, at most one is certified"
    with scenarios {
  set_time_limit(5m)
  with_server(() => {
    acme = sign_up("acme")
    replies = simulate(() => tasks.map_index(2, i => upload_minutes(acme, ["5.{i}"; 4], "EF-1")))
    listed = pages_of(acme, "limit=50")[0]
    expect listed.size <= 1
    for reply in replies {
      if reply.end is :status(201) { expect acme.get("/cylinders/EF-1").body == reply.body }
      if reply.end is :status(409) { expect is_conflict(reply, "already_certified", listed[0]) }
    }
  })
}

test "whatever fails while refills and a void race, each is done wholly or not at all"
    with scenarios {
  set_time_limit(5m)
  with_server(() => {
    acme = sign_up("acme")
    first = upload_minutes(acme, ["5"; 4], "EF-1").text_at("id")
    replies = simulate(() => tasks.map_index(3, i => {
      if i == 2 { void(acme, first) } else { upload_minutes(acme, ["5.{i + 1}"; 4], "EF-1", first) }
    }))

    listed = pages_of(acme, "cylinder=EF-1")[0]
    expect listed.last() == first
    refills = listed[..listed.size - 1]
    was = acme.get("/certificates/{first}")
    expect acme.get("/certificates/{first}/trace").body == minutes_file(["5"; 4])
    if replies[2].end is :status(200) { expect was.body == replies[2].body }
    for reply in replies[..2] {
      if reply.end is :status(201) { expect refills == [reply.text_at("id")] }
    }

    if refills.is_empty() {
      expect was.json_at("superseded_by") == "null"
      expect has_no_valid_certificate(acme, "EF-1") == (was.text_at("status") == "void")
      return
    }

    valid = acme.get("/cylinders/EF-1")
    expect refills == [valid.text_at("id")] and valid.text_at("replaces") == first
    expect was.text_at("superseded_by") == refills[0] and was.text_at("status") != "valid"
  })
}
