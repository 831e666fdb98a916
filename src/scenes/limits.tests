// A lab's quota, its uploads at once, and the search's budget.
import tasks
import server/attachments
import server/scenarios {
  checkpoint, count_files_containing, count_writes_containing, stored_rows, wait,
}
import ../limits { Limits }
import ../main { two_files, with_limits, with_server }
import ./replies { is_conflict, is_refusal }
import ./requests {
  fill_fields, send_slowly, settled_trace, sign_up, trace_part, upload, upload_minutes, void,
}

test "an upload past a lab's quota leaves nothing stored" with scenarios {
  with_limits(two_files, () => {
    ann = sign_up("ann")
    for bar in ["100", "150"] { expect upload(ann, pressure_bar: bar).status() == 201 }
    rows_before = stored_rows("certificates")
    expect is_refusal(upload(ann), 507, "too_many_files")
    expect upload(ann, pressure_bar: "150").status() == 200  // A retry is still safe.
    expect stored_rows("certificates") == rows_before
    expect count_files_containing("120,5.005,21") == 2
  })
}

test "an upload past a lab's quota of bytes gets 403" with scenarios {
  quota = attachments.Options { max_bytes_per_owner: settled_trace.size }
  with_limits(Limits { quota }, () => {
    ann = sign_up("ann")
    expect upload(ann, pressure_bar: "100").status() == 201
    expect is_refusal(upload(ann), 403, "over_quota")
  })
}

test "a replacement that's past the quota supersedes nothing" with scenarios {
  with_limits(two_files, () => {
    acme = sign_up("acme")
    issued = ["A", "B"].map(serial => upload_minutes(acme, ["5"; 4], serial))
    expect upload_minutes(acme, ["5.1"; 4], "A", issued[0].text_at("id")).status() == 507
    expect upload_minutes(acme, ["5.1"; 4], "A", "unknown").status() == 404
    expect acme.get("/cylinders/A").body == issued[0].body
  })
}

test "voiding works at the quota, and frees none of it" with scenarios {
  with_limits(two_files, () => {
    acme = sign_up("acme")
    ids = ["5", "5.1"].map(level => upload_minutes(acme, [level; 4]).text_at("id"))
    expect void(acme, ids[0]).status() == 200
    expect upload_minutes(acme, ["5.2"; 4]).status() == 507
    expect is_conflict(upload_minutes(acme, ["5"; 4]), "not_valid", ids[0])
  })
}

test "a 5xx has an id that's in the log" with scenarios {
  with_limits(two_files, () => {
    ann = sign_up("ann")
    for bar in ["100", "150"] { expect upload(ann, pressure_bar: bar).status() == 201 }
    since = checkpoint()
    id = upload(ann).header("x-request-id")
    expect id.size == 32 and since.was_logged(id)
  })
}

test "a lab's fifth upload at once has to wait, and another lab's doesn't" with scenarios {
  with_server(() => {
    (ann, bo) = (sign_up("ann"), sign_up("bo"))
    statuses = tasks.map_index(6, i => {
      if i < 4 {
        return upload(ann.with_slow_body(50s), pressure_bar: "20{i}").status()
      }

      wait(10s)
      upload(if i == 4 { ann } else { bo }).status()
    })

    expect statuses == [201, 201, 201, 201, 429, 201]
    expect upload(ann).status() == 200
  })
}

test "a slow upload that had to wait is told to try again, and isn't cut off" with scenarios {
  with_server(() => {
    ann = sign_up("ann")
    tasks.each_index(5, i => {
      if i < 4 {
        expect upload(ann.with_slow_body(50s), pressure_bar: "20{i}").status() == 201
        return
      }

      wait(10s)
      expect send_slowly(ann, trace_part(settled_trace) + fill_fields()) is some([_, second, ..])
        and second.starts_with("HTTP/1.1 429")
        and second.contains("retry-after: 1\r\n")
        and second.contains(`"error":"busy"`)
    })
  })
}

test "a trace that uses up the search's budget is too close to call, and isn't stored"
    with scenarios {
  // Each component holds in half of the runs, but the two never hold in the same one.
  seesaw = List.filled_by(60, i => {
    if i % 2 == 0 { "4.99499999,5.00499999" } else { "5.00499999,4.99499999" }
  })

  with_limits(Limits { search_steps: 200 }, () => {
    ann = sign_up("ann")
    rows_before = stored_rows()

    // The budget can run out even if the trace settled.
    levels = seesaw + List.filled(each(0, 4), "5.4,5.4")
    for _ in 0..5 {  // Each of these gives its slot back, or the fifth would get 429.
      reply = upload_minutes(ann, levels, target: `{"A":5,"B":5}`)
      expect is_refusal(reply, 422, "too_close_to_call")
      expect reply.text_at("message").contains("send a shorter one")
    }

    expect stored_rows() == rows_before and count_writes_containing("5.00499999") == 0
    expect upload_minutes(ann, levels[58..] + ["5,5"; 4], target: `{"A":5,"B":5}`).status() == 201
  })
}
