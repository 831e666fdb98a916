// The code that the operator gives to the labs that may join.
import settings
import sha256

// With no secret, sign-up is closed.
pub type JoinCode { secret: settings.Secret? }

pub fn from_settings() -> JoinCode {
  secret = settings.secret("JOIN_CODE")
  if secret is some(code) and not is_well_formed(code.expose().bytes) {
    fail settings.invalid(
      "JOIN_CODE",
      "must be 16 to 200 printable ASCII characters, without spaces",
    )
  }

  JoinCode { secret }
}

fn is_well_formed(code: [u8]) -> Bool {
  16 <= code.size <= 200 and code.all(byte => byte is '!'..='~')
}

// Whether the operator has set a code, and `sent` is exactly that.
pub spec fn JoinCode.is_exactly(self, sent: [u8]) -> Bool {
  @secret is some(secret) and sent == secret.expose().bytes
}

// The time that this takes doesn't tell how much of a guess was right.
pub fn JoinCode.admits(self, sent: [u8]) -> Bool {
  claim result == @is_exactly(sent)

  secret = @secret else return false
  sha256.constant_time_eq(sent, secret.expose().bytes)
}
