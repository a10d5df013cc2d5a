// Values that several files' tests build.
import time { Date }

pub fn date(text: Str) -> Date { Date.read(text) else panic("that isn't a date") }
