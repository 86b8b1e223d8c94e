// The rules on a passage's miles and cargo, past skipped calls and from one service to another.
// discharge_only.tests has those on skipping a "discharge only" call.
import server/scenarios { CommandResult }
import ./helpers/command { last_row, run_days, sailings_from, with_plan }
import ./helpers/plans {
  feeder, idle_weekend, loan, loan_from_south, north_and_south, shuttle, weekend,
}
import ./helpers/schedules { complaint, track_of }

test "a ship sails past a skipped port, unless there's a direct distance" {
  plan = shuttle + feeder + "skip JF 11 JPNGO\n"
  expect track_of(2, plan).starts_with("(0) 11.1 450 11.3 360 12.1 200 12.2")
  expect track_of(2, plan + "distance JPUKB JPTYO 355 nm")
    .starts_with("(0) 11.1 355 11.3 360 12.1 200 12.2")
}

test "a skip can be at either end of a voyage, or cover all of it" {
  expect track_of(1, shuttle + "skip TP 2 JPTYO") == "(0) 2.2 4600 4.1 4800 4.2"
  expect track_of(1, shuttle + "skip TP 2 USLAX") == "(0) 2.1 0 4.1 4800 4.2"
  expect track_of(0, shuttle + "skip TP 3 JPTYO\nskip TP 3 USLAX")
    == "(0) 1.1 4800 1.2 14000 5.1 4800 5.2"
}

test "a ship that moves to another port's service needs the distance, and the time" {
  plan = shuttle + feeder + """
    service KN Inland starts 2027-03-11 voyage 1
      ships G
      call JPUKB Thu 08:00 to Thu 12:00 then 250 nm at 12 kn
      call JPNGO Sat 08:00 to Sat 12:00 then 250 nm at 12 kn
    cancel JF 12
    cancel JF 13
    replace KN 1 with F

    """
  moved = "ship G Ginga max 15 kn\n{plan}"
  expect complaint(moved).starts_with(`F needs a line "distance JPTYO JPUKB … nm"`)
  expect complaint(moved + "distance JPTYO JPUKB 721 nm").starts_with("F would need 15.1 kn")
  expect track_of(3, moved + "distance JPTYO JPUKB 720 nm")
    .contains("11.3 360 11.4 (720) 1.1 250 1.2 250 1.3 (720) 14.1")
}

test "a loop's last leg leads to another service's call, unless there's a distance line" {
  plan = shuttle + feeder + weekend
  expect track_of(2, plan).contains("11.3 360 21.1 100 21.2 110 12.1")
  expect track_of(2, plan + "distance JPTYO JPUKB 355 nm").contains("11.3 355 21.1")
  expect track_of(2, plan.replace("JPNGO Sun", "JPTYO Sun")).contains("21.1 100 21.2 0 12.1")
}

test "the last leg is added up past a skipped port, and goes straight past the other loop's" {
  plan = shuttle + feeder + weekend
  expect track_of(2, plan + "skip JF 11 JPUKB").contains("11.2 610 21.1")

  reversed = plan.replace("JPTYO Sun 08", "JPNGO Sun 08").replace("JPNGO Sun 20", "JPTYO Sun 20")
  joined_late = reversed + "distance JPUKB JPNGO 250 nm\nskip WE 21 JPNGO\n"
  expect track_of(2, joined_late).contains("11.3 360 21.2 (0) 12.1 200 12.2 250 12.3 (250) 22.1")
}

test "a ship on two loops brings each one's cargo home" with scenarios {
  distances = each("", "distance NOR HUB 200 nm\ndistance SOU HUB 200 nm")
  with_plan(north_and_south + distances, () => {
    expect run_days("03-01", "03-14") == CommandResult {
      stdout: "Wrote 8 calls (0 skipped or canceled) and 12 port-to-port sailings.\n",
    }

    expect run_days("03-02", "03-02").exit_code == 0
    expect last_row("ports/NOR").ends_with("Heron,N,1,2,HUB,HUB,2027-03-01T22:00+00:00,")
    expect sailings_from("NOR") == [
      "1: NOR 02T20:00 HUB 04T08:00 N",
      "2: NOR 02T20:00 HUB 04T08:00 N",
      "2: HUB 04T18:00 SOU 05T10:00 S",
    ]
  })
}

test "a ship that joins another loop partway, at her own first port, brings cargo" with scenarios {
  with_plan(loan_from_south("2027-03-03", "Wed 08:00") + "skip S 1 SOU", () => {
    expect run_days("03-01", "03-07") == CommandResult {
      stdout: "Wrote 4 calls (1 skipped or canceled) and 3 port-to-port sailings.\n",
    }

    expect sailings_from("NOR")[0] == "1: NOR 02T20:00 HUB 04T08:00 N"
  })
}

test "going on with the same ship on another service is a transfer" with scenarios {
  (hub, count) = each(("hub 10h", 3), ("", 1))
  with_plan(north_and_south.replace("hub 6h", hub), () => {
    expect run_days("03-02", "03-02").exit_code == 0
    expect sailings_from("NOR").size == count
  })
}

test "cargo that misses its own ship's next departure waits a week" with scenarios {
  with_plan(north_and_south.replace("hub 6h", "hub 10h1m"), () => {
    expect run_days("03-02", "03-02").exit_code == 0
    expect sailings_from("NOR").last() == "2: HUB 11T18:00 SOU 12T10:00 S"
  })
}

test "a voyage with every call skipped counts only on the service that the ship comes from" {
  plan = shuttle + feeder + weekend
  expect track_of(2, plan + idle_weekend).contains("11.3 360 12.1")

  // She sails past all of JF 12, and JF 13 too, on her way from JF 11 to WE 23.
  var idle = plan + idle_weekend + idle_weekend.replace("21", "22") + "skip JF 11 JPUKB\n"
  for port in ["JPTYO", "JPNGO", "JPUKB"] { idle += "skip JF 12 {port}\nskip JF 13 {port}\n" }
  expect track_of(2, idle).contains("11.2 {250 + 360 + 2 * 810} 23.1")
}

test "a loan that's called off by skips costs a ship no sailing" with scenarios {
  skips = "skip S 2 HUB\nskip S 2 SOU\nskip S 2 HUB call 3\n"
  with_plan(loan + skips + each("", "distance NOR HUB 200 nm"), () => {
    expect run_days("03-08", "03-14") == CommandResult {
      stdout: "Wrote 5 calls (2 skipped or canceled) and 3 port-to-port sailings.\n",
    }

    expect sailings_from("NOR")[0] == "1: NOR 09T20:00 HUB 15T08:00 N"
    expect last_row("ships/H").starts_with("S,2,2,SOU,South,SKIPPED,")
  })
}

test "a voyage whose discharge-only call is made isn't idle" {
  plan = shuttle + feeder + weekend + idle_weekend + "cancel WE 22\ncancel JF 12\n"
  expect track_of(2, plan + "skip JF 11 JPTYO call 4").contains("11.3 (360) 21.3")
  expect track_of(2, plan + "skip JF 11 JPTYO call 4\nskip JF 11 JPUKB").contains("11.2 (820) 21.3")
}

test "a voyage that's left with only its discharge-only call is still sailed" with scenarios {
  with_plan(loan + "skip S 2 HUB\nskip S 2 SOU", () => {
    expect run_days("03-15", "03-21") == CommandResult {
      stdout: "Wrote 5 calls (0 skipped or canceled) and 6 port-to-port sailings.\n",
    }

    expect last_row("ships/H").starts_with("S,2,3,HUB,Hub,2027-03-18T08:00+00:00,")
  })
}
