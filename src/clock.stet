// The time to put on a certificate. It isn't `tx.now`, which stands still if the clock is set back,
// and would then tell when another lab last saved.
pub fn now() -> Moment { Moment.from_ms(Clock.now().ms()) }
