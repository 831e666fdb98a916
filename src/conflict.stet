// Why a stored certificate stands in the way of an upload whose trace settled.
pub table Conflict  | message: Str {
  not_valid         | "the certificate has been superseded or voided"
  other_cylinder    | "the certificate to be replaced is for another cylinder"
  already_certified | "the cylinder has a valid certificate, so name it in replaces, or void it"
}
