// Returns a time on the first day. Later hours run on into the next.
pub fn at(hour: Int, minute: Int = 0) -> Moment { Moment.from_seconds(hour * 3600 + minute * 60) }
