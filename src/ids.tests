// `tx.new_id()` gave this id at this time.
const older_id = "0668a13e09ec481b2c8c9e83631f3880"
const older_time = Moment.from_ms(1_803_891_600_125)

test "an id has the form of an older certificate's" {
  expect after(none, older_time, [0x1b, 0x2c, 0x8c, 0x9e, 0x83, 0x63, 0x1f, 0x38, 0x80]) == older_id
}

test "an id sorts after the lab's newest, whatever the clock says" {
  now = older_time + each(-24h, -1ms, 0s, 1ms, 24h)
  second = after(older_id, now, [0xff; random_bytes])
  third = after(second, now, [0; random_bytes])
  expect older_id < second < third and third.size == older_id.size
}
