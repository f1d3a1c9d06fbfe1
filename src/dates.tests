// The month that tests' dates are in. A simulated clock starts on its first day.
import time { Date }

pub fn march(day: Int) -> Date { Date.of(2027, 3, day) else panic("that's a date") }
