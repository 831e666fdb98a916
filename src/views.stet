// The JSON that clients are sent.
import json { Json }
import ./certificate { Certificate, Status }
import ./conflict { Conflict }
import ./pressure { Bar, Celsius }
import ./stretch { Stretch }
import ./trace { BadTrace, Percent, Seconds }
import ./verdict { Refusal }

pub data CertificateView {
  id: Text,
  cylinder: Text?,
  status: Status,
  replaces: Text?,
  superseded_by: Text?,
  void_reason: Text?,
  voided_at: Moment?,
  issued_at: Moment,
  pressure_bar: Bar,
  temperature_c: Celsius,
  pressure_bar_at_15c: Bar,
  target: Map<Text, Percent>,
  digits: Int?,
  window: StretchView,
  trace: FileView,
}

pub CertificateView is Json { writes_null = true }

pub data StretchView {
  first_line: Int,
  last_line: Int,
  readings: Int,
  seconds: Seconds,
  components: List<ComponentView>,
}

pub data ComponentView { name: Text, value: Percent, lowest: Percent, highest: Percent }
pub data FileView { name: Text, bytes: Int, sha256: Text }

pub fn of_certificate(id: Str, issued: Certificate) -> CertificateView {
  // It states the values that were stored.
  claim result.digits == issued.digits
  claim result.window.components.size == issued.window.components.size
    and every column, stored in issued.window.components {
      shown = result.window.components[column]
      shown.name == stored.name and shown.value == stored.value
    }

  CertificateView {
    id,
    cylinder: issued.cylinder,
    status: issued.status(),
    replaces: issued.replaces,
    superseded_by: issued.superseded_by,
    void_reason: issued.voiding?.reason,
    voided_at: issued.voiding?.at,
    issued_at: issued.issued_at,
    pressure_bar: issued.fill.pressure,
    temperature_c: issued.fill.temperature,
    pressure_bar_at_15c: issued.pressure_at_15c,
    target: Map.of(issued.fill.target.entry_list(), entry => (entry.key, Percent(entry.value))),
    digits: issued.digits,
    window: of_stretch(issued.window),
    trace: FileView {
      name: issued.trace_name,
      bytes: issued.trace_file.blob.size,
      sha256: issued.trace_file.sha256,
    },
  }
}

pub spec fn is_shown_valid(shown: CertificateView) -> Bool {
  shown.status is :valid
    and shown.superseded_by is none
    and shown.void_reason is none
    and shown.voided_at is none
}

fn of_stretch(held: Stretch) -> StretchView {
  StretchView {
    first_line: held.first_line,
    last_line: held.last_line,
    readings: held.last - held.first + 1,
    seconds: held.seconds,
    components: held.components.map(it => {
      ComponentView { name: it.name, value: it.value, lowest: it.lowest, highest: it.highest }
    }),
  }
}

// Refusals begin with `error` and `message`, as the server's other errors do.
pub data BadTraceView { error: Text, message: Text, line: Int }
pub BadTraceView is Json

pub fn of_bad_trace(bad: BadTrace) -> BadTraceView {
  message = "line {bad.line}: {bad.flaw.message}"
  BadTraceView { error: bad.flaw.name, message, line: bad.line }
}

pub data ConflictView { error: Text, message: Text, certificate: Text }
pub ConflictView is Json

pub fn of_conflict(conflict: Conflict, id: Str) -> ConflictView {
  ConflictView { error: conflict.code, message: conflict.message, certificate: id }
}

pub data ImpossibleMixView { error: Text, message: Text, total: Percent }
pub ImpossibleMixView is Json

pub fn of_impossible_mix(total: Percent) -> ImpossibleMixView {
  message = "the values add up to more than 101%, so check the analyzer"
  ImpossibleMixView { error: "impossible_mix", message, total }
}

pub data TooFewDigitsView { error: Text, message: Text, component: Text }
pub TooFewDigitsView is Json

pub fn of_too_few_digits(component: Str) -> TooFewDigitsView {
  message = "{component} didn't hold within 0.2% of its rounded value, so ask for more digits"
  TooFewDigitsView { error: "too_few_digits", message, component }
}

pub data RefusalView {
  error: Text,
  message: Text,
  longest_stretch: StretchView?,
  drifting_component: Text?,
  settled_stretch: StretchView??,  // It's left out if it's none.
}

pub RefusalView is Json { writes_null = true }

pub fn of_refusal(refusal: Refusal) -> RefusalView {
  RefusalView {
    error: if refusal.settled_off_target is none { "not_settled" } else { "off_target" },
    message: explain(refusal),
    longest_stretch: refusal.longest.map(held => of_stretch(held)),
    drifting_component: refusal.cause.component(),
    settled_stretch: refusal.settled_off_target.map(held => some(of_stretch(held))),
  }
}

fn explain(refusal: Refusal) -> Text {
  gap = "the trace has a gap of more than 60 seconds between readings"
  if refusal.settled_off_target is not none {
    away = "the readings settled away from the target, by more than 10% of it"
    return if refusal.cause is :gap { "{away}, and {gap}" } else { away }
  }

  reason: Text = match refusal.cause {
    :drifted(name) => "{name} kept drifting"
    :off_target(_) => "too little of the trace was on target"
    :gap => gap
    :too_short => "the trace is too short"
  }

  "the readings didn't hold within 0.2% for three minutes: {reason}"
}
