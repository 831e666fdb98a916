// A scene runs the real server on a simulated network, disk and clock. These helpers start it,
// since only this file can call `main`. The scenes are in scenes/, filed by their subject.
import server/attachments
import server/scenarios { anonymous }
import ./scenes/requests { right_code }

pub fn with_server(scene: fn()) { with_settings(["JOIN_CODE={right_code}"], scene) }

// Without `autostart`, the scene starts the server itself.
pub fn with_settings(settings: [Str], autostart: Bool = true, scene: fn()) {
  scenarios.run(main, autostart: autostart, settings: settings, scene)
}

pub fn with_limits(limits: Limits, scene: fn()) {
  scenarios.run(
    () => {
      serve(limits)
      0
    },
    settings: ["JOIN_CODE={right_code}"],
    scene,
  )
}

pub const two_files = Limits { quota: attachments.Options { max_files_per_owner: 2 } }

test "the health check needs no token" with scenarios {
  with_server(() => {
    health = anonymous().get("/healthz")
    expect health.status() == 200 and health.body == "ok"
  })
}
