// The requests that the tests of the whole server send.
import json
import multipart
import server/scenarios { Reply, TestClient, anonymous, as_user, write_bytes }

pub const right_code = "correct-horse-battery"

// Asks for an account, with `code` in X-Join-Code, or with no such header if it's none.
pub fn join(name: Str, code: Str?, password: Str = "a long password") -> Reply {
  client = if code is some(sent) {
    anonymous().with_header("X-Join-Code", sent)
  } else {
    anonymous()
  }

  client.post("/join", "name={name}&password={password.percent_encode()}", :form)
}

pub fn log_in(name: Str, password: Str = "a long password") -> Reply {
  anonymous().post("/login", "name={name}&password={password.percent_encode()}", :form)
}

pub fn sign_up(name: Str) -> TestClient {
  as_user(name).with_login(join(name, right_code, "{name} password"))
}

// This settles from line 3 on.
pub const settled_trace =
  "time,CO2,O2\r\n0,1.2,20\r\n60,4.995,21\r\n120,5.005,21\r\n180,5,21.01\r\n240,5,21.03\r\n"

pub const settled_target = `{"CO2":5,"O2":20.9}`
pub const co2_target = `{"CO2":5}`

pub fn fill_fields(
  pressure_bar: Str = "200",
  temperature_c: Str = "25",
  target: Str = settled_target,
) -> List<multipart.Part> {
  [
    :field("pressure_bar", pressure_bar),
    :field("temperature_c", temperature_c),
    :field("target", target),
  ]
}

pub fn trace_part(file: Str) -> List<multipart.Part> {
  [:file("trace", "run.csv", "text/csv", file)]
}

pub fn send_form(client: TestClient, parts: [multipart.Part]) -> Reply {
  form = multipart.encode(parts)
  client.with_header("content-type", form.content_type)
    .call_with_bytes("POST", "/certificates", form.body)
}

// Sends a well-made form, with whichever of the optional fields are given.
pub fn upload(
  client: TestClient,
  file: Str = settled_trace,
  pressure_bar: Str = "200",
  target: Str = settled_target,
  cylinder: Str? = none,
  replaces: Str? = none,
  digits: Str? = none,
) -> Reply {
  var parts = trace_part(file) + fill_fields(pressure_bar, target: target)
  if cylinder is some(serial) { parts.push(:field("cylinder", serial)) }
  if replaces is some(id) { parts.push(:field("replaces", id)) }
  if digits is some(count) { parts.push(:field("digits", count)) }
  send_form(client, parts)
}

// Uploads a trace with a line of `levels` for each minute. Unless `components` is given, its header
// has the target's, in the same order.
pub fn upload_minutes(
  client: TestClient,
  levels: [Str],
  cylinder: Str? = none,
  replaces: Str? = none,
  digits: Str? = none,
  target: Str = co2_target,
  components: Str? = none,
) -> Reply {
  file = minutes_file(levels, components else names_in(target))
  upload(client, file, "200", target, cylinder, replaces, digits)
}

fn names_in(target: Str) -> Text {
  shares = json.try_decode<Map<Text, F64>>(target) else panic("a target is a JSON object")
  shares.keys().join(",")
}

pub fn minutes_file(levels: [Str], components: Str = "CO2") -> Text {
  var file = "time,{components}\n"
  for minute, cells in levels { file.add("{minute * 60},{cells}\n") }
  file
}

pub fn void(client: TestClient, id: Str, reason: Str = "valve leaked") -> Reply {
  client.post("/certificates/{id}/void", json.object().put("reason", reason).finish())
}

// Sends a form in 20 pieces over about seven minutes, and returns all that had been received after
// each piece. Returns none if the server hung up before the last one. A client that only reads once
// it has sent everything then sees a broken pipe, and no reply.
pub fn send_slowly(client: TestClient, parts: [multipart.Part]) -> List<Text>? {
  form = multipart.encode(parts)
  var head = "POST /certificates HTTP/1.1\r\nhost: 127.0.0.1\r\n"
  head.add("content-type: {form.content_type}\r\ncontent-length: {form.body.size}\r\n")
  for (name, value) in client.headers { head.add("{name}: {value}\r\n") }

  var last = write_bytes("slow", "{head}\r\n", 1s), received = "", history = List<Text>()
  for piece in form.body.chunks(form.body.size.ceil_div(20)) {
    if last.is_closed() { return none }
    last = write_bytes("slow", piece, 20s)
    received.add(last.bytes().utf8_lossy())
    history.push(received)
  }

  history
}
