import time { Date }
import ./days { Day }

pub fn dated(text: Str) -> Day { Date.parse(text) else panic("the test's date is misspelled") }
