// What's kept of a certified mix. Its window is stored with the values that it states, so they're
// only ever rounded once.
import codec
import json
import sha256
import server/attachments
import server/store
import ./fill { Fill }
import ./pressure { Bar }
import ./rounding { Digits }
import ./serial { Serial }
import ./stretch { Window, is_possible, is_steady }
import ./target { is_sample }

pub type Status = valid | superseded | void

pub type Reason = Text where 1 <= it.char_count() <= 500
pub data Voiding { reason: Reason, at: Moment }

pub type Certificate {
  pub readonly issued_at: Moment,
  pub readonly fill: Fill,
  pub readonly pressure_at_15c: Bar,
  pub readonly window: Window,
  pub readonly trace_name: Text,
  pub readonly trace_file: attachments.File,
  pub readonly cylinder: Serial? = none,
  pub readonly replaces: Text? = none,
  pub readonly superseded_by: Text? = none,
  pub readonly voiding: Voiding? = none,
  pub readonly digits: Digits? = none,
}

pub Certificate is store.Row

pub fn Certificate.new(
  issued_at: Moment,
  fill: Fill,
  window: Window,
  trace_name: Str,
  trace_file: attachments.File,
  cylinder: Serial? = none,
  replaces: Text? = none,
  digits: Digits? = none,
) -> Certificate {
  proved require is_steady(stretch.rounded(window, digits)) and is_sample(window, fill.target)

  // Only the rounded values are stored, so this can't be one of `State.rules`.
  proved require is_possible(window)

  claim identical(result.fill, fill) and result.window == stretch.rounded(window, digits)
  claim result.trace_name == trace_name and identical(result.trace_file, trace_file)
  claim result.pressure_at_15c == pressure.at_15c(fill.pressure, fill.temperature)
  claim result.cylinder == cylinder and result.replaces == replaces and result.is_valid()
  claim result.digits == digits

  pressure_at_15c = pressure.at_15c(fill.pressure, fill.temperature)
  Certificate {
    issued_at,
    fill,
    pressure_at_15c,
    window: stretch.rounded(window, digits),
    trace_name,
    trace_file,
    cylinder,
    replaces,
    digits,
  }
}

pub fn Certificate.status(self) -> Status {
  if @voiding is not none {
    :void
  } else if @superseded_by is not none {
    :superseded
  } else {
    :valid
  }
}

pub fn Certificate.is_valid(self) -> Bool { @status() is :valid }

// What claims mean by valid. It doesn't rely on `status`.
pub spec fn stands(issued: Certificate) -> Bool {
  issued.superseded_by is none and issued.voiding is none
}

pub fn Certificate.supersede(edit self, by: Str) { @superseded_by = by }

pub fn Certificate.void(edit self, voiding: Voiding) { @voiding = voiding }

// Leaves out all that can happen to a certificate once it has been issued.
pub fn Certificate.as_issued(self) -> Certificate {
  Certificate { ..self, superseded_by: none, voiding: none }
}

// A hash of the file and the fill that were uploaded.
pub fn Certificate.fingerprint(self) -> Text {
  upload = json.object()
    .put("trace", @trace_file.sha256)
    .put("name", @trace_name)
    .put("pressure", @fill.pressure)
    .put("temperature", @fill.temperature)
    .put("target", @window.components.map(component => @fill.target.get(component.name)))

  codec.hex(sha256.sha256(upload.finish()))
}
