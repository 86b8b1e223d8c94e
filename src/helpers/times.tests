import time

pub fn moment(text: Str) -> Moment { time.parse(text) else panic("not a timestamp") }
pub fn day(text: Str) -> time.Date { time.Date.parse(text) else panic("not a date") }
