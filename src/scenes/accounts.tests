// Joining, the join code, and logging in and out.
import server/scenarios {
  Reply, anonymous, as_user, checkpoint, count_writes_containing, main_host, run_command,
  set_disk_fault, start, stored_rows, write,
}
import ../main { with_server, with_settings }
import ./replies { is_bad_join_code, is_refusal }
import ./requests { join, log_in, right_code, sign_up, upload, upload_minutes }

test "only a lab that has the join code gets an account" with scenarios {
  with_server(() => {
    rows_before = stored_rows()
    expect is_bad_join_code(join("acme", none))
    for code in ["wrong-horse-battery", "correct-horse-batter", "Correct-horse-battery"] {
      expect is_bad_join_code(join("acme", code))
    }

    expect stored_rows() == rows_before and log_in("acme").status() == 401

    joined = join("acme", right_code)
    expect joined.status() == 200
    expect upload_minutes(as_user("acme").with_login(joined), ["5"; 4]).status() == 201
  })
}

test "the join code is checked before the name and the password" with scenarios {
  with_server(() => {
    expect join("acme", right_code).status() == 200
    expect is_bad_join_code(join("acme", none))
    taken = join("acme", right_code)
    expect is_refusal(taken, 409, "taken")

    expect is_bad_join_code(join("bo", none, password: "a"))
    short = join("bo", right_code, password: "a")
    expect is_refusal(short, 400, "bad_password")
    expect is_bad_join_code(anonymous().post("/join", "not JSON"))
  })
}

test "a code with anything added isn't the join code" with scenarios {
  with_server(() => {
    for code in [
      "",
      "{right_code}x",
      "x{right_code}",
      "{right_code}, {right_code}",
      "{right_code}é",
    ] {
      expect is_bad_join_code(join("acme", code))
    }

    second = each("wrong-horse-battery", right_code)
    body = `{"name":"acme","password":"a long password"}`
    head = "POST /join HTTP/1.1\r\nhost: 127.0.0.1\r\ncontent-type: application/json\r\n"
      + "x-join-code: {right_code}\r\nx-join-code: {second}\r\ncontent-length: {body.size}\r\n"
    expect write("twice", "{head}\r\n{body}", 2s) is [reply] and is_bad_join_code(reply)
    expect log_in("acme").status() == 401
  })
}

fn expect_sign_up_closed() {
  expect is_bad_join_code(join("bo", none))
  for code in ["", right_code] { expect is_bad_join_code(join("bo", code)) }
}

test "sign-up is closed if the join code is unset or empty" with scenarios {
  with_settings([], () => {
    expect_sign_up_closed()
    start(["JOIN_CODE="])
    expect_sign_up_closed()
  })
}

test "only joining needs the join code, so it can be changed" with scenarios {
  with_server(() => {
    acme = as_user("acme").with_login(join("acme", right_code))
    issued = upload_minutes(acme, ["5"; 4])
    for code in ["", "sixteen-letters!"] {
      start(["JOIN_CODE={code}"])
      expect is_bad_join_code(join("bo", right_code))
      expect acme.get("/certificates").json_at("certificates.0") == issued.body
      expect log_in("acme").status() == 200
    }

    expect join("bo", "sixteen-letters!").status() == 200
  })
}

test "a join code may be 16 to 200 of any printable characters" with scenarios {
  printable = List.filled_by(94, i => "{Char(u8(33 + i))}").join("")
  code = each("sixteen-letters!", "x".repeat(200), printable)
  with_settings(["JOIN_CODE={code}"], () => expect join("acme", code).status() == 200)
}

test "with any other join code, the server names the setting and doesn't start" with scenarios {
  code: Text = each(
    "fifteen-letters",
    "x".repeat(201),
    "correct horse battery",
    "{right_code} ",
    "{right_code}\n",
    "{right_code}\u{7f}",
    "{right_code}é",
    " ".repeat(16),
  )

  with_settings(["JOIN_CODE={code}"], autostart: false, () => {
    ended = run_command("")
    expect ended.exit_code == 2 and ended.stderr.contains("JOIN_CODE")
    expect not ended.stderr.contains(code) and ended.stdout.is_empty()
    expect main_host().edit_disk(disk => disk.changes_tried) == 0
  })
}

test "the join code is never in a reply, the log or the data folder" with scenarios {
  with_settings(["JOIN_CODE={right_code}"], autostart: false, () => {
    since = checkpoint()
    start([])
    var replies: List<Reply> = [
      join("acme", right_code),
      join("acme", right_code),
      join("bo", right_code, password: "a"),
      join("bo", none),
      join("bo", "{right_code}x"),
    ]

    set_disk_fault(:error)
    replies.push(join("bo", right_code))

    expect replies.map(reply => reply.status()) == [200, 409, 400, 403, 403, 503]
    expect not replies.any(reply => reply.contains(right_code))
    expect since.places_reached(right_code).is_empty() and not since.output().contains(right_code)
    expect count_writes_containing(right_code) == 0 and count_writes_containing("acme") > 0
  })
}

test "a new lab has no certificates, and a stranger can't ask" with scenarios {
  with_server(() => {
    expect sign_up("ann").get("/certificates").body == `{"certificates":[],"next":null}`
    expect anonymous().get("/certificates").status() == 401
    expect upload(anonymous()).status() == 401
  })
}

test "logging out ends just that token" with scenarios {
  with_server(() => {
    first = sign_up("ann")
    second = as_user("ann").with_login(log_in("ann", "ann password"))
    expect second.post("/logout", "").status() == 204
    expect second.get("/certificates").status() == 401
    expect first.get("/certificates").status() == 200
  })
}
