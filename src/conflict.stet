// Why a stored certificate stands in the way of an upload whose trace settled.
pub table Conflict | code: Str           | message: Str {
  not_valid        | "not_valid"         | "the certificate has been superseded or voided"
  other_cylinder   | "other_cylinder"    | "the certificate to be replaced is for another cylinder"
  cylinder_taken   | "already_certified" | "the cylinder has a valid certificate, so name it in replaces, or void it"
  repeated         | "already_certified" | "the upload is certified already, so it replaced nothing: void the old certificate instead"
}
