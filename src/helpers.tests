// Shorthand that the tests share.
import time { Date }

pub fn date(text: Str) -> Date { Date.parse(text) else panic("a test names a real date") }
