// What a technician says about a fill, in the form's text fields.
import error
import json
import multipart
import ./pressure { Bar, Celsius, FillPressure, Temperature }
import ./trace { Percent }

pub type Share = Percent where 0 <= it <= 100

pub data Fill { pressure: FillPressure, temperature: Temperature, target: Map<Text, Share> }

// `components` are the trace's. The target has to name just those, so that nothing on a
// certificate goes unmeasured.
pub fn from_form(fields: multipart.Fields, components: [Text]) -> Fill {
  fill_pressure = error.check_field(
    "pressure_bar",
    parse_pressure(required(fields, "pressure_bar")),
    "must be above 0 and at most 10,000, with up to 6 decimals",
  )

  temperature = error.check_field(
    "temperature_c",
    parse_temperature(required(fields, "temperature_c")),
    "must be above -273.15 and at most 1,000, with up to 3 decimals",
  )

  target = error.check_field(
    "target",
    json.try_decode<Map<Text, Share>>(required(fields, "target")),
    "must be a JSON object of mole percent from 0 to 100, with up to 8 decimals",
  )

  if Set.of(target.keys()) != Set.of(components) {
    fail error.with_field(error.bad_request("must name the same components as the trace"), "target")
  }

  if target.values().sum() > 100 {
    fail error.with_field(error.bad_request("adds up to more than 100%"), "target")
  }

  Fill { pressure: fill_pressure, temperature, target }
}

fn required(fields: multipart.Fields, name: Str) -> Text {
  error.check_field(name, fields.get(name), "is required").trim()
}

fn parse_pressure(text: Str) -> FillPressure? { FillPressure.of(try Bar.read(text)) }

fn parse_temperature(text: Str) -> Temperature? { Temperature.of(try Celsius.read(text)) }
