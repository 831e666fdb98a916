fn is_refused(text: Str) -> Bool {
  _ = parse(text) catch e { return e.status == 400 and error.field_of(e) == "cylinder" }
  false
}

test "a serial is trimmed, and shown in capitals" {
  expect parse(each("AB-123", " ab-123 ", "\taB-123\r\n", "\u{a0}Ab-123")) == "AB-123"
  expect parse(" {"z".repeat(40)} ") == "Z".repeat(40) and parse("-") == "-"
}

test "a serial is 1 to 40 ASCII letters, digits and hyphens" {
  expect is_refused(each("", " ", "AB 123", "A".repeat(41), "É1", "ß", "ı", "٣", "A–1"))

  allowed = "abcdefghijklmnopqrstuvwxyzABCDEFGHIJKLMNOPQRSTUVWXYZ0123456789-"
  for byte in 0..128 {
    expect is_refused("A{Char(u8(byte))}1") == not allowed.has(u8(byte))
  }
}
