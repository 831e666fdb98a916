// Reads the form that a technician sends: a trace file, a fill and some optional fields.
import error
import multipart
import unicode
import server/http { Request }
import ./fill { Fill }
import ./rounding { Digits }
import ./serial { Serial }
import ./trace { Trace }
import ./trace_file

const max_file_name_bytes = 1_024

// `file` stays in memory until there's a verdict, so that a refused trace never reaches the disk.
pub type Upload {
  pub readonly file_name: Text,
  pub readonly file: List<u8>,
  pub readonly trace: Trace,
  pub readonly fill: Fill,
  pub readonly cylinder: Serial?,
  pub readonly replaces: Text?,
  pub readonly digits: Digits?,
}

// Reads the form as it arrives. Its text fields may come before or after its file.
pub fn receive(edit out: http.Stream, request: Request) -> Upload {
  var form = multipart.form(request.header("content-type"), max_files: 1)
  header = error.check_field("trace", form.next_file(() => out.next_chunk(request)), "is required")
  error.check(header.field_name == "trace", "the file must be in the field named trace")
  error.check(header.client_file_name.size <= max_file_name_bytes, "the file's name is too long")

  var file = List<u8>()
  parsed = trace_file.read(() => {
    chunk = try form.next_chunk(() => out.next_chunk(request))
    file.extend(chunk)
    chunk
  })

  fields = form.finish()
  Upload {
    file_name: header.client_file_name,
    file,
    trace: parsed,
    fill: fill.from_form(fields, parsed.components),
    cylinder: fields.get("cylinder").map(text => serial.parse(text)),
    replaces: fields.get("replaces").map(text => copy unicode.trim(text)),
    digits: fields.get("digits").map(text => rounding.parse_digits(text)),
  }
}
