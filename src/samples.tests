// Helpers for the tests that need no server.
import time { Date }

pub fn date(text: Str) -> Date { Date.parse(text) else panic("a test's date is valid") }
