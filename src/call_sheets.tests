import server/scenarios
import ./helpers/command { remarks_of, run_days, with_plan }
import ./helpers/plans { example, feeder, shuttle }
import ./helpers/times { day, moment }
import ./parser

type Subject = ship(Int) | port(Int)

// Returns a sheet's rows for some days of March 2027, with commas between the cells.
fn rows(text: Str, subject: Subject, first: Str, last: Str) -> List<Text> {
  plan = parser.parse(text)
  period = Period { first: day("2027-03-{first}"), last: day("2027-03-{last}") }
  all = entries(plan, schedule.build(plan, moment("2027-05-01T00:00:00Z")), period)
  found = match subject {
    :ship(index) => ship_sheet(plan, all, ShipId.at(plan.ships, index), period, :csv)
    :port(index) => port_sheet(plan, all, PortId.at(plan.ports, index), period, :csv)
  }

  found.groups.flat_map(group => group.rows.map(row => (group.leading + row).join(",")))
}

test "a ship's schedule has each leg's distance and the speed that it needs" {
  expect rows(shuttle, :ship(0), "01", "15") == [
    "TP,1,1,JPTYO,Tokyo,2027-03-01T08:00+09:00,2027-03-01T20:00+09:00,,,",
    "TP,1,2,USLAX,Los Angeles,2027-03-07T18:00-08:00,2027-03-08T06:00-08:00,4800,30.2,",
    "TP,3,1,JPTYO,Tokyo,2027-03-15T08:00+09:00,2027-03-15T20:00+09:00,4600,30.1,",
  ]
}

// The second deadline is 48 real hours before the ship, though the clocks change in between.
test "an arrival sheet is in the port's local time" {
  expect rows(shuttle, :port(1), "01", "15") == [
    "2027-03-07T18:00-08:00,2027-03-08T06:00-08:00,Aurora,TP,1,2,JPTYO,JPTYO,2027-03-05T18:00-08:00,",
    "2027-03-14T18:00-07:00,2027-03-15T06:00-07:00,Boreas,TP,2,2,JPTYO,JPTYO,2027-03-12T17:00-08:00,",
  ]
}

test "a call is listed if the ship is in port on one of the days, by the port's calendar" {
  expect rows(shuttle, :port(1), "07", "07").size == 1  // In UTC it arrives on the 8th.
  expect rows(shuttle, :port(1), "08", "08").size == 1
  expect rows(shuttle, :port(1), "09", "13").is_empty()
}

test "a skipped call is marked, and its neighbors no longer name it" {
  plan = shuttle + feeder + "skip JF 11 JPNGO"
  expect rows(plan, :ship(2), "03", "03")
    == ["JF,11,2,JPNGO,Nagoya,SKIPPED,,,,was due 2027-03-03T08:00+09:00"]
  expect rows(plan, :port(2), "01", "07")
    == ["SKIPPED,,Fuji,JF,11,2,,,,was due 2027-03-03T08:00+09:00"]
  expect rows(plan, :port(0), "02", "02")[0].contains("Fuji,JF,11,1,,JPUKB,")
  expect rows(plan, :port(3), "01", "07")[0].contains("Fuji,JF,11,3,JPTYO,JPTYO,")
}

test "the sheets show a canceled sailing, a replacement and a discharge-only call" {
  times = "2027-03-15T08:00+09:00,2027-03-15T20:00+09:00"
  discharge_only = "{times},Aurora,TP,1,3,USLAX,,,discharge only"
  expect rows(shuttle + "cancel TP 3", :port(0), "15", "15")
    == [discharge_only, "CANCELED,,Aurora,TP,3,1,,,,was due 2027-03-15T08:00+09:00"]
  expect rows(shuttle + "ship C Castor max 36 kn\nreplace TP 3 with C", :port(0), "15", "15")
    == [discharge_only, "{times},Castor,TP,3,1,,USLAX,2027-03-14T08:00+09:00,replaces Aurora"]
}

test "a delay moves a call and its cargo deadline" {
  expect rows(shuttle + "delay TP 1 JPTYO by 2h30m", :port(0), "01", "01") == [
    "2027-03-01T10:30+09:00,2027-03-01T22:30+09:00,Aurora,TP,1,1,,USLAX,2027-02-28T10:30+09:00,2:30 hours late",
  ]
}

test "a hold moves a call's departure, but not its arrival or cargo deadline" {
  expect rows(shuttle + "hold TP 1 JPTYO by 5h30m", :port(0), "02", "02") == [
    "2027-03-01T08:00+09:00,2027-03-02T01:30+09:00,Aurora,TP,1,1,,USLAX,2027-02-28T08:00+09:00,held 5:30 hours",
  ]
}

test "a hold's remark comes after any lateness, and before \"discharge only\"" {
  plan = shuttle + """
    ship C Castor max 36 kn
    replace TP 1 with C
    delay TP 1 USLAX by 48h
    hold TP 1 JPTYO call 3 by 2h
    """
  expect rows(plan, :ship(2), "16", "16")[0].ends_with(
    ",replaces Aurora; 22:47 hours late from TP 1 USLAX; held 2:00 hours; discharge only"
  )
}

test "a cause has its call's number if the loop has that port twice" {
  again = "call JPNGO Sun 08:00 to Sun 20:00 then 200 nm at 12 kn\n"
  name = each("JF 11 JPTYO", "JF 11 JPNGO call 2", "JF 11 JPUKB", "JF 11 JPNGO call 4")
  expect rows("{shuttle}{feeder}{again}hold {name} by 24h", :ship(2), "01", "14")
    .any(row => row.ends_with(" hours late from {name}"))
}

test "a remark says which of the feeder's two Busan calls made her late" with scenarios {
  with_plan(example + "delay JPF 9 KRPUS call 1 by 96h", () => {
    expect run_days("03-01", "03-31").exit_code == 0
    expect remarks_of("HERON").has("9.2 90:46 hours late from JPF 9 KRPUS call 1")
  })
}

test "a cause has its call's number if it's a discharge-only call" {
  name = each("TP 1 JPTYO", "TP 1 JPTYO call 3")
  expect rows("{shuttle}cancel TP 3\ndelay {name} by 336h", :ship(0), "01", "31")
    .any(row => row.ends_with(" hours late from {name}"))
}

test "a hold of no time, or on a call that isn't made, changes nothing" {
  plan = shuttle + feeder + "delay JF 11 JPTYO by 400h\nskip JF 11 JPNGO\ncancel JF 12\n"
  hold = each("JF 11 JPUKB by 0h", "JF 11 JPNGO by 500h", "JF 12 JPTYO by 500h")
  first = each("01", "15")
  expect rows("{plan}hold {hold}", :ship(2), first, "31") == rows(plan, :ship(2), first, "31")
}

// JF 12 was due in Nagoya on the 10th, a day before Fuji now begins JF 11.
test "a late ship's sheet has her voyages in turn, though a later one skips a call" {
  plan = shuttle + feeder + "delay JF 11 JPTYO by 216h\nskip JF 12 JPNGO"
  expect rows(plan, :ship(2), "01", "18").map(row => copy row[3..7])
    == ["11,1", "11,2", "11,3", "12,2", "12,1", "12,3", "13,1", "13,2"]
}

const one_ship: Str = """
  port A A UTC cutoff 12h
  port B B UTC cutoff 12h
  ship H Heron max 18 kn
  service N N starts 2027-03-01 voyage 1
    ships H
    call A Mon 08:00 to Mon 18:00 then 100 nm at 14 kn
    call B Fri 08:00 to Fri 18:00 then 100 nm at 14 kn

  """

// N 2 was due at A on the 8th, and Heron is at B on the 9th and the 12th.
test "a skipped call doesn't put its voyage first, though no call is carried" {
  plan = one_ship + "delay N 1 B by 96h\nskip N 2 A"
  expect rows(plan, :ship(0), "08", "14").map(row => copy row[..5]) == ["N,1,2", "N,2,1", "N,2,2"]
}

test "the calls that a ship makes are in order of time, whatever befalls each" {
  var plan: Text = one_ship
  for call in ["N 1 A", "N 1 B", "N 2 A", "N 2 B"] {
    plan += each("", "skip *", "delay * by 96h", "delay * by 216h", "hold * by 120h")
        .replace("*", call)
      + "\n"
  }

  for first in ["01", "08", "15"] {
    made = rows(plan, :ship(0), first, "21").filter(row => not row.contains("was due"))
    expect made.map(row => copy row.split(',').list()[5]).is_sorted()
  }
}
