// Only this module can change a certificate's fields, so it makes the false ones for state.tests.
pub fn with_pressure(issued: Certificate, pressure_at_15c: Bar) -> Certificate {
  Certificate { ..issued, pressure_at_15c }
}
