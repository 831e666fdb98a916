// These tests run the real server on a simulated network, disk and clock.
import tasks
import server/attachments
import server/scenarios { anonymous, count_files_containing, wait }
import ./scenes/requests {
  fill_fields, right_code, send_form, settled_trace, sign_up, trace_part, upload,
}

pub fn with_server(scene: fn()) { with_settings(["JOIN_CODE={right_code}"], scene) }

// Without `autostart`, the scene starts the server itself.
pub fn with_settings(settings: [Str], autostart: Bool = true, scene: fn()) {
  scenarios.run(main, autostart: autostart, settings: settings, scene)
}

pub fn with_limits(limits: Limits, scene: fn()) {
  scenarios.run(
    () => {
      serve(limits)
      0
    },
    settings: ["JOIN_CODE={right_code}"],
    scene,
  )
}

pub const two_files = Limits { quota: attachments.Options { max_files_per_owner: 2 } }

test "the health check needs no token" with scenarios {
  with_server(() => {
    health = anonymous().get("/healthz")
    expect health.status() == 200 and health.body == "ok"
  })
}

test "a repeated upload gets the first certificate, and any other gets its own" with scenarios {
  with_server(() => {
    ann = sign_up("ann")
    first = upload(ann)
    wait(1h)
    again = upload(ann)
    expect again.status() == 200 and again.body == first.body
    expect count_files_containing("120,5.005,21") == 1

    respelled = fill_fields("200.0", "25.00", `{"O2":20.90,"CO2":5}`)
    expect send_form(ann, respelled + trace_part(settled_trace)).body == first.body

    expect upload(ann, pressure_bar: "201").status() == 201
    expect upload(ann, "{settled_trace}\n").status() == 201
    expect send_form(ann, [:file("trace", "b.csv", "", settled_trace)] + fill_fields()).status()
      == 201
    file = trace_part(settled_trace)
    expect send_form(ann, file + fill_fields(temperature_c: "26")).status() == 201
    expect send_form(ann, file + fill_fields(target: `{"CO2":5,"O2":21}`)).status() == 201
    expect upload(sign_up("bo")).status() == 201
  })
}

test "when two copies of an upload race, one certificate is issued" with scenarios {
  with_server(() => {
    ann = sign_up("ann")
    replies = simulate(only: [], () => tasks.map_index(2, _ => upload(ann)))
    expect replies.map(reply => reply.status()).sorted() == [200, 201]
    expect replies[0].body == replies[1].body
  })
}
