// The plans that several files of tests start from.

// Two ships shuttle across the date line. Tokyo's clocks never change, but Los Angeles's do.
pub const shuttle: Str = """
  port JPTYO Tokyo Asia/Tokyo cutoff 24h hub 12h
  port USLAX "Los Angeles" America/Los_Angeles cutoff 48h
  ship A Aurora max 36 kn
  ship B Boreas max 36 kn
  service TP Shuttle starts 2027-03-01 voyage 1
    ships A B
    call JPTYO Mon 08:00 to Mon 20:00 then 4800 nm at 32 kn
    call USLAX Sun 18:00 to Mon 06:00 then 4600 nm at 32 kn

  """

// To follow `shuttle`: one ship goes around three Japanese ports each week.
pub const feeder: Str = """
  port JPNGO Nagoya Asia/Tokyo cutoff 12h
  port JPUKB Kobe Asia/Tokyo cutoff 12h
  ship F Fuji max 15 kn
  service JF Feeder starts 2027-03-02 voyage 11
    ships F
    call JPTYO Tue 00:00 to Tue 08:00 then 200 nm at 12 kn
    call JPNGO Wed 08:00 to Wed 20:00 then 250 nm at 12 kn
    call JPUKB Fri 08:00 to Fri 20:00 then 360 nm at 12 kn

  """

// To follow `shuttle`: a spare takes over one of Aurora's turns.
pub const relief: Str = "ship C Castor max 36 kn\nreplace TP 3 with C\n"

pub const hourly_nagoya: Text = with_hourly(shuttle + feeder, ["JPNGO"])

// Fuji goes on from each turn of the feeder to this loop, which starts in Tokyo too.
pub const weekend: Str = """
  service WE Weekend starts 2027-03-07 voyage 21
    ships F
    call JPTYO Sun 08:00 to Sun 10:00 then 100 nm at 12 kn
    call JPNGO Sun 20:00 to Sun 22:00 then 110 nm at 12 kn

  """

pub const idle_weekend: Str = "skip WE 21 JPTYO\nskip WE 21 JPNGO\n"

pub const example: Str = embed "../../examples/pacific.plan"

// The plan in README.md's "Writing a plan", with no exceptions, recovery speed or hourly port.
pub const pacific_shuttle: Str = """
  port JPTYO Tokyo Asia/Tokyo cutoff 24h hub 12h
  port USLAX "Los Angeles" America/Los_Angeles cutoff 48h
  port USOAK Oakland America/Los_Angeles cutoff 48h
  ship A Aurora max 22 kn
  ship B Boreas max 22 kn
  ship C Castor max 22 kn
  ship D Dorado max 22 kn
  ship Z Zephyr max 20.5 kn
  service TP "Pacific Shuttle" starts 2027-03-01 voyage 101
    ships A B C D
    call JPTYO Mon 08:00 to Mon 20:00 then 4850 nm at 19 kn
    call USLAX Fri 06:00 to Sun 18:00 then 370 nm at 15 kn
    call USOAK Tue 07:00 to Wed 17:00 then 4550 nm at 19 kn

  """

// The Pacific Shuttle, with this recovery speed for Aurora.
pub fn recovering_at(knots: Str) -> Text {
  pacific_shuttle.replace("Aurora max 22 kn", "Aurora max 22 kn recover {knots} kn")
}

// Heron sails North from Monday, and South from Thursday.
pub const north_and_south: Str = """
  port HUB Hub UTC cutoff 12h hub 6h
  port NOR North UTC cutoff 12h
  port SOU South UTC cutoff 12h
  ship H Heron max 18 kn
  ship K Kite max 18 kn
  service N North starts 2027-03-01 voyage 1
    ships H
    call HUB Mon 08:00 to Mon 18:00 then 200 nm at 14 kn
    call NOR Tue 10:00 to Tue 20:00 then 200 nm at 14 kn
  service S South starts 2027-03-04 voyage 1
    ships H
    call HUB Thu 08:00 to Thu 18:00 then 200 nm at 14 kn
    call SOU Fri 10:00 to Fri 20:00 then 200 nm at 14 kn

  """

// South is Kite's, but for one voyage.
pub const loan: Text = north_and_south.replace("ships H\n  call HUB Thu", "ships K\n  call HUB Thu")
  + "replace S 2 with H\n"

pub const north_alone: Text = north_and_south.cut_text("service S").0

// Heron is lent to a loop that starts at SOU, and not at her own loop's first port.
pub fn loan_from_south(starts: Str, opens: Str) -> Text {
  north_alone + """
    service S South starts {starts} voyage 1
      ships K
      call SOU {opens} to Wed 14:00 then 200 nm at 14 kn
      call HUB Thu 08:00 to Thu 18:00 then 200 nm at 14 kn
    replace S 1 with H
    skip S 1 SOU call 3

    """
}

// Makes these of the plan's ports hourly.
pub fn with_hourly(plan: Str, ports: [Str]) -> Text {
  var changed = ""
  for line in plan.lines() {
    is_hourly = ports.any(code => line.starts_with("port {code} "))
    changed += if is_hourly { "{line} hourly\n" } else { "{line}\n" }
  }

  changed
}
