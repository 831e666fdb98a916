// Reads a good form, but with `value` in the field `name`, or without that field.
fn read_with(name: Str, value: Str?) -> Fill {
  var sent = Map.of_pairs([
    ("pressure_bar", " 200.5 "),
    ("temperature_c", "-3"),
    ("target", `{"O2":20.9,"CO2":5}`),
  ])

  if value is some(text) { sent[name] = text } else { _ = sent.swap_remove(name) }
  var parts = List<multipart.Part>()
  for field, text in sent { parts.push(:field(field, text)) }
  form = multipart.encode(parts)
  from_form(multipart.read_with_files(form.content_type, form.body).fields, ["CO2", "O2"])
}

fn is_refused(name: Str, value: Str?) -> Bool {
  _ = read_with(name, value) catch e { return e.status == 400 and error.field_of(e) == name }
  false
}

test "a fill is read from its fields" {
  found = read_with("comment", "is ignored")
  expect found.pressure == 200.5 and found.temperature == -3
  expect found.target.get("CO2") == 5 and found.target.get("O2") == 20.9
}

test "each field is required" {
  expect is_refused(each("pressure_bar", "temperature_c", "target"), none)
}

test "an impossible pressure or temperature is refused" {
  expect is_refused("pressure_bar", each("", "0", "-1", "10001", "200 bar", "NaN"))
  expect is_refused("temperature_c", each("", "-273.15", "-300", "1001", "20,5"))
}

test "a target has to be a mix of the trace's components" {
  expect is_refused(
    "target",
    each(
      `CO2=5`,
      `{"CO2":5}`,
      `{"CO2":5,"O2":21,"N2":74}`,
      `{"CO2":5,"CO2":6,"O2":21}`,
      `{"CO2":-5,"O2":21}`,
      `{"CO2":50,"O2":50.00000001}`,
    ),
  )

  expect not is_refused("target", `{"CO2":50,"O2":50}`)
}
