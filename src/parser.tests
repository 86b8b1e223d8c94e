import server/scenarios { CommandResult }
import ./helpers/command { run_days, with_plan }
import ./helpers/plans { feeder, north_alone, pacific_shuttle, recovering_at, shuttle, with_hourly }
import ./helpers/times { day }

// Returns the complaint about the shuttle's plan, once `from` is replaced by `to` in it.
fn complaint_with(from: Str, to: Str) -> Text {
  _ = parse(shuttle.replace(from, to)) catch e { return "{e.line else 0}: {e.message}" }
  "accepted"
}

test "reads ports, ships and a service" {
  plan = parse(shuttle)
  expect plan.ports.map(port => (port.name, port.cutoff, port.handling))
    == [("Tokyo", 24h, some(12h)), ("Los Angeles", 48h, none)]
  expect plan.ships[1] == Ship { code: "B", name: "Boreas", top_speed: 36, recovery_speed: 36 }

  service = plan.services[0]
  expect service.starts == day("2027-03-01") and service.first_voyage == 1
  expect service.ships.map(ship => Int(ship)) == [0, 1]
  expect service.rotation[1] == Stop {
    port: PortId.at(plan.ports, 1),
    window: Window { opens: (6 * 24 + 18) * 60, closes: 6 * 60 },
    miles: 4600,
    speed: 32,
  }
}

test "a word that doesn't belong is named, with its line" {
  expect complaint_with("Asia/Tokyo", "Tokio")
    == `1: expected a time zone, such as Asia/Shanghai, but found "Tokio"`
  expect complaint_with(" cutoff 48h", "") == `2: expected "cutoff", but found nothing more`
  expect complaint_with("hub 12h", "hob 12h") == `1: expected the end of the line, but found "hob"`
  expect complaint_with("ships A B", "ships A C")
    == `6: expected a ship that's declared above, but found "C"`
  expect complaint_with("call USLAX", "call USOAK")
    == `8: expected a port that's declared above, but found "USOAK"`
  expect complaint_with("ship B", "boat B").starts_with("4: expected one of port, ship, service")
  expect complaint_with("call USLAX", "cal USLAX")
    .starts_with("8: expected one of ships, call, port")
}

test "a port's line may end with \"hourly\"" {
  expect parse(shuttle.replace("hub 12h", "hub 12h hourly")).ports.map(port => port.is_hourly)
    == [true, false]
  expect parse(shuttle.replace("48h", "48h hourly # Pier 400")).ports.map(port => port.is_hourly)
    == [false, true]
  expect complaint_with("hub 12h", "hourly hub 12h")
    == `1: expected the end of the line, but found "hub"`
  expect complaint_with("hub 12h", "hub hourly").starts_with("1: expected up to 9999 hours")
  expect complaint_with("48h", "48h hourly hourly")
    == `2: expected the end of the line, but found "hourly"`
}

test "a word after \"hourly\" is a mistake" with scenarios {
  with_plan(with_hourly(recovering_at("20"), ["USOAK"]).replace("hourly", "hourly 30m"), () => {
    expect run_days("03-01", "03-31") == CommandResult {
      exit_code: 1,
      stderr: "sailings: line 3: expected the end of the line, but found \"30m\"\n",
    }
  })
}

test "a recovery speed is at most the ship's top speed" {
  expect complaint_with("Boreas max 36 kn", "Boreas max 36 kn recover 36 kn") == "accepted"
  expect complaint_with("Boreas max 36 kn", "Boreas max 36 kn recover 36.1 kn")
    == "4: B can't recover at 36.1 kn, since its top speed is 36.0 kn"
  expect complaint_with("Boreas max 36 kn", "Boreas max 36 kn recover 0 kn")
    .starts_with("4: expected a speed")
}

test "a recovery speed above the top speed is a mistake" with scenarios {
  with_plan(recovering_at("22.1"), () => {
    refused = run_days("03-01", "03-31")
    expect refused.exit_code == 1 and refused.stderr.starts_with("sailings: line 4: ")
  })
}

test "nothing is declared twice" {
  expect complaint_with("port USLAX", "port JPTYO") == "2: there's already a port JPTYO"
  expect complaint_with("ship B", "ship A") == "4: there's already a ship A"
  expect complaint_with("ships A B", "ships A B A") == "6: A is listed twice"
  expect parse("{shuttle}service TP") fails Mistake { message: "there's already a service TP", .. }
}

test "a service has to be whole" {
  expect complaint_with("ships A B", "") == "5: TP has no ships"
  expect complaint_with("call USLAX", "#") == "5: TP needs at least two calls"
  expect complaint_with("Mon 20:00", "Mon 08:00") == "7: the berth window closes as it opens"
  expect complaint_with("03-01", "03-02")
    == "5: the first call of TP is on a Mon, but 2027-03-02 isn't"
  expect parse("") fails Mistake { message: "the plan has no service", .. }
}

// Returns the complaint about these lines, at the end of a good plan.
fn complaint_about(more: Str) -> Text {
  _ = parse(shuttle + feeder + more) catch e { return e.message }
  "accepted"
}

test "a skip names one call that exists" {
  expect complaint_about("skip JF 10 JPNGO") == "JF begins with voyage 11"
  expect complaint_about("skip JF 11 USLAX") == "JF doesn't call at USLAX"
  expect complaint_about("skip XX 11 JPNGO").starts_with("expected a service")
  expect complaint_about("skip JF 11 JPNGO\nskip JF 11 JPNGO") == "that call is already skipped"
}

test "a port that a loop has twice needs its call's number" {
  again = "call JPNGO Sun 08:00 to Sun 20:00 then 200 nm at 12 kn\nskip JF 11 JPNGO"
  expect complaint_about(again) == `JF calls at JPNGO more than once, so add "call" and 2 or 4`
  expect complaint_about("{again} call 3") == `expected 2 or 4, but found "3"`
  plan = parse("{shuttle}{feeder}{again} call 4")
  expect plan.services[1].skips(11, 4) and not plan.services[1].skips(11, 2)
}

test "a line that needs a call's number isn't offered the discharge-only call's" with scenarios {
  plan = north_alone + """
      call HUB Thu 08:00 to Thu 18:00 then 5 nm at 14 kn
    cancel N 2
    skip N 1 HUB
    """
  with_plan(plan, () => {
    expect run_days("03-01", "03-07") == CommandResult {
      exit_code: 1,
      stderr: "sailings: line 12: N calls at HUB more than once, so add \"call\" and 1 or 3\n",
    }
  })
}

test "a discharge-only call can be named only if the whole plan gives the voyage one" {
  named = each(
    "skip TP 1 JPTYO call 3\n",
    "delay TP 1 JPTYO call 3 by 0h\n",
    "hold TP 1 JPTYO call 3 by 1h\n",
  )
  missing = `TP 1 has no "discharge only" call`
  for (others, answer) in [
    ("cancel TP 3\n", "accepted"),
    ("replace TP 3 with F\n", "accepted"),
    ("replace TP 1 with F\n", "accepted"),
    ("", missing),
    ("cancel TP 2\n", missing),
    ("replace TP 3 with A\n", missing),
    ("replace TP 1 with F\nreplace TP 3 with F\n", missing),
    ("cancel TP 3\ncancel TP 1\n", missing),
  ] {
    expect complaint_about(named + others) == answer
    expect complaint_about(others + named) == answer
  }
}

test "naming a discharge-only call that isn't there is a mistake, whatever the period"
    with scenarios {
  voyage = each(101, 999_999_999)
  with_plan(pacific_shuttle + "skip TP {voyage} JPTYO call 4\ncancel TP 102", () => {
    expect run_days("03-01", "03-31") == CommandResult {
      exit_code: 1,
      stderr: "sailings: line 14: TP {voyage} has no \"discharge only\" call\n",
    }
  })
}

test "a discharge-only call is named by the loop's first port and its own number" {
  expect complaint_about("cancel TP 3\nskip TP 1 USLAX call 3") == `expected 2, but found "3"`
  expect complaint_about("cancel TP 3\nskip TP 1 JPTYO call 4") == `expected 1 or 3, but found "4"`
  plan = parse(shuttle + "cancel TP 3\nskip TP 1 JPTYO")
  expect plan.services[0].skips(1, 1) and not plan.services[0].skips(1, 3)
}

test "a wrong call number is told just the numbers that would be accepted" {
  again = each("", "JPTYO", "JPNGO")
  stop: Text = if again == "" {
    ""
  } else {
    "call {again} Sun 08:00 to Sun 20:00 then 9 nm at 9 kn"
  }

  (verb, rest) = each(("skip", ""), ("delay", "by 1h"), ("hold", "by 1h"))
  start = "{stop}\ncancel JF 12\n{verb} JF 11 {each("JPTYO", "JPNGO", "JPUKB")} call"
  accepted = List
    .filled_by(9, number => "{number}")
    .filter(number => complaint_about("{start} {number} {rest}") == "accepted")
  expect complaint_about("{start} 9 {rest}") == "expected {accepted.join(" or ")}, but found \"9\""
}

test "a wrong number at the loop's first port is told the discharge-only call's too"
    with scenarios {
  with_plan(pacific_shuttle + "replace TP 104 with Z\nskip TP 104 JPTYO call 5", () => {
    expect run_days("03-01", "03-31") == CommandResult {
      exit_code: 1,
      stderr: "sailings: line 15: expected 1 or 4, but found \"5\"\n",
    }
  })
}

test "two ports have one distance" {
  expect complaint_about("distance JPTYO JPUKB 355 nm\ndistance JPUKB JPTYO 360 nm")
    == "that distance is already 355 nm"
}

test "a voyage is canceled, replaced or delayed only once" {
  expect complaint_about("delay TP 2 USLAX by 1h\n".repeat(2)) == "that call is already delayed"
  expect complaint_about("cancel TP 2\ncancel TP 2") == "that voyage is already canceled"
  expect complaint_about("replace TP 2 with F\nreplace TP 2 with A")
    == "that voyage already has a replacement"
}

test "a hold has the same mistakes as a delay" {
  again = "call JPNGO Sun 08:00 to Sun 20:00 then 200 nm at 12 kn\n"
  rest = each(
    "XX 11 JPUKB by 1h",
    "JF 10 JPUKB by 1h",
    "JF 11 USLAX by 1h",
    "JF 11 JPNGO by 1h",
    "JF 11 JPNGO call 3 by 1h",
    "JF 11 JPUKB 1h",
    "JF 11 JPUKB by 10000h",
  )
  expect complaint_about("{again}hold {rest}") != "accepted"
  expect complaint_about("{again}hold {rest}") == complaint_about("{again}delay {rest}")
}

test "a call is held only once, but may be delayed too" {
  expect complaint_about("hold TP 2 USLAX by 0h\n".repeat(2)) == "that call is already held"
  expect complaint_about("hold TP 2 USLAX by 1h\ndelay TP 2 USLAX by 2h") == "accepted"
}

test "a second hold is a mistake, though a delay comes between the two" with scenarios {
  with_plan(north_alone + "hold N 1 NOR by 2h\ndelay N 1 NOR by 2h\nhold N 1 NOR by 3h", () => {
    expect run_days("03-01", "03-07")
      == CommandResult { exit_code: 1, stderr: "sailings: line 12: that call is already held\n" }
  })
}
