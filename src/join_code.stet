// The code that the operator gives to the labs that may join.
import settings

// With no secret, sign-up is closed.
pub type JoinCode { secret: settings.Secret? }

// Whether the operator has set a code, and `sent` is exactly that.
pub spec fn JoinCode.is_exactly(self, sent: [u8]) -> Bool {
  @secret is some(secret) and sent == secret.expose().bytes
}
