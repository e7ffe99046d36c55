// The time, for tests that have no clock.

pub fn on_day(number: Int) -> Moment { Moment.epoch() + 24h * number }
