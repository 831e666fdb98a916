// What's kept of a certified mix.
import codec
import json
import sha256
import server/attachments
import server/store
import ./fill { Fill }
import ./pressure { Bar }
import ./stretch { Stretch }

pub type Certificate {
  pub readonly issued_at: Moment,
  pub readonly fill: Fill,
  pub readonly pressure_at_15c: Bar,
  pub readonly window: Stretch,
  pub readonly trace_name: Text,
  pub readonly trace_file: attachments.File,
}
  // Only `stretch.measure` makes a Stretch, so every component held for this long.
  claim @window.seconds >= 180

pub Certificate is store.Row

pub fn Certificate.new(
  issued_at: Moment,
  fill: Fill,
  window: Stretch,
  trace_name: Str,
  trace_file: attachments.File,
) -> Certificate {
  proved require window.seconds >= 180

  claim identical(result.fill, fill) and result.window == window
  claim result.pressure_at_15c == pressure.at_15c(fill.pressure, fill.temperature)

  pressure_at_15c = pressure.at_15c(fill.pressure, fill.temperature)
  Certificate { issued_at, fill, pressure_at_15c, window, trace_name, trace_file }
}

// A hash of everything that was uploaded, by which a repeat is recognized.
pub fn Certificate.fingerprint(self) -> Text {
  upload = json.object()
    .put("trace", @trace_file.sha256)
    .put("name", @trace_name)
    .put("pressure", @fill.pressure)
    .put("temperature", @fill.temperature)
    .put("target", @window.components.map(component => @fill.target.get(component.name)))

  codec.hex(sha256.sha256(upload.finish()))
}
