// What the routes that take `urgent_through` share.
import time { Date }

// The last date that's urgent is tomorrow, unless the caller names another.
pub fn last_date(asked: Date?, now: Moment) -> Date { asked else time.date(now + 24h) }
