// A scene starts on Monday, 1 March 2027, so these dates have all happened.
import time { Date }

pub fn january(day: Int) -> Date { Date.of(2027, 1, day) else panic("that isn't in January") }
pub fn february(day: Int) -> Date { Date.of(2027, 2, day) else panic("that isn't in February") }
