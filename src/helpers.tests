import time

pub fn moment(text: Str) -> Moment { time.parse(text) else panic("not a timestamp") }
pub fn day(text: Str) -> time.Date { time.Date.parse(text) else panic("not a date") }

// Two ships shuttle across the date line. Tokyo's clocks never change, but Los Angeles's do.
pub const shuttle: Str = """
  port JPTYO Tokyo Asia/Tokyo cutoff 24h hub 12h
  port USLAX "Los Angeles" America/Los_Angeles cutoff 48h
  ship A Aurora max 36 kn
  ship B Boreas max 36 kn
  service TP Shuttle starts 2027-03-01 voyage 1
    ships A B
    call JPTYO Mon 08:00 to Mon 20:00 then 4800 nm at 32 kn
    call USLAX Sun 18:00 to Mon 06:00 then 4600 nm at 32 kn

  """

// To follow `shuttle`: one ship goes around three Japanese ports each week.
pub const feeder: Str = """
  port JPNGO Nagoya Asia/Tokyo cutoff 12h
  port JPUKB Kobe Asia/Tokyo cutoff 12h
  ship F Fuji max 15 kn
  service JF Feeder starts 2027-03-02 voyage 11
    ships F
    call JPTYO Tue 00:00 to Tue 08:00 then 200 nm at 12 kn
    call JPNGO Wed 08:00 to Wed 20:00 then 250 nm at 12 kn
    call JPUKB Fri 08:00 to Fri 20:00 then 360 nm at 12 kn

  """
