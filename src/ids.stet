// Certificates' ids. They look like those of `tx.new_id()`, which older certificates have. But that
// counts on from the last id that anyone was given, so it tells one lab about another's uploads.
import codec

pub const random_bytes = 9
const time_digits = 14

// Returns an id that sorts after `newest`, which is the same lab's, even if the clock was set back.
pub fn after(newest: Str?, now: Moment, random: [u8]) -> Text {
  earliest = if newest is some(id) { micros_of(id) + 1 } else { 0 }
  max(now.micros(), earliest).hex(time_digits) + codec.hex(random)
}

fn micros_of(id: Str) -> Int {
  id.first_bytes(time_digits).parse_digits(16) else panic("an id begins with its time")
}
