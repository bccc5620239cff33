// The first and the last Moment that there are, about 18,000 years on each side of 1970. A sum that
// would go beyond one of them stops there.

pub const first_moment = Moment.epoch() - (1 << 59) * 1us
pub const last_moment = Moment.epoch() + (1 << 59) * 1us
