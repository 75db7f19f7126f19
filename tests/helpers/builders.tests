// Short ways to write the values that a test gives or expects.

import time { Date }

pub fn day(text: Str) -> Date { Date.parse(text) else panic("that's a date") }
