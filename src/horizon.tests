// How far past the period a run schedules, which mustn't show on the sheets.
import server/scenarios { run_command, write_file }
import ./helpers/changes { Change, Loop, Turn, grow, two_loops }
import ./helpers/command { first_week, rows_of, run_days, with_plan, written }
import ./helpers/plans { shuttle }
import ./helpers/schedules { legs }
import ./helpers/times { moment }
import ./parser
import ./schedule

test "an exception far in the future gets a note, in case its number is a slip" with scenarios {
  voyage = each(222, 999_999_999)
  with_plan(shuttle + "skip TP 2 USLAX\nskip TP {voyage} USLAX", () => {
    noted = run_command(first_week)
    expect noted.exit_code == 0
    expect noted.stderr
      == "sailings: note: TP {voyage} is beyond these sheets, so its exceptions aren't used\n"
  })
}

test "a ship's next port and cargo deadline are shown, though it skips whole turns" with scenarios {
  var plan: Text = shuttle
  for voyage in 3..=each(3, 7) by 2 { plan += "skip TP {voyage} JPTYO\nskip TP {voyage} USLAX\n" }
  with_plan(plan, () => {
    expect run_days("03-01", "03-07", "--max-days 7").exit_code == 0
    expect written("ports/USLAX").contains("Aurora,TP,1,2,JPTYO,JPTYO,2027-03-05T18:00-08:00,")
  })
}

// Zephyr's only call on TP 3 comes as TP 5 begins. The run looks two turns ahead, and reaches TP 5.
test "a turn that's left with only its discharge-only call still lengthens the run" with scenarios {
  plan = shuttle + "ship Z Zephyr max 36 kn\nreplace TP 3 with Z\ndelay TP 5 USLAX by 1h\n"
  with_plan(plan + "skip TP 3 JPTYO", () => {
    expect run_command("{first_week} --max-days 7").stderr.contains("TP 5 is beyond these sheets")
    write_file("plan", plan + "skip TP 3 JPTYO\nskip TP 3 USLAX")
    outcome = run_command("{first_week} --max-days 7")
    expect outcome.exit_code == 0 and outcome.stderr == ""
  })
}

test "a ship's next port is shown, though the clocks go back before its next turn" with scenarios {
  plan = """
    port USLAX "Los Angeles" America/Los_Angeles cutoff 24h
    port USOAK Oakland America/Los_Angeles cutoff 24h
    ship A Aurora max 15 kn
    service CA Coast starts 2027-11-01 voyage 1
      ships A
      call USLAX Mon 23:30 to Tue 08:00 then 370 nm at 12 kn
      call USOAK Thu 08:00 to Thu 20:00 then 370 nm at 12 kn
    skip CA 1 USOAK
    """
  with_plan(plan, () => {
    expect run_days("11-01", "11-01", "--max-days 7").exit_code == 0
    expect written("ports/USLAX").contains("Aurora,CA,1,1,,USLAX,2027-10-31T23:30-07:00,")
  })
}

// Aurora's loop takes four weeks. A feeder runs from Kobe, and another service from Busan.
const three_services: Str = """
  port JPTYO Tokyo Asia/Tokyo cutoff 24h
  port USLAX "Los Angeles" America/Los_Angeles cutoff 48h
  port JPUKB Kobe Asia/Tokyo cutoff 12h
  port KRPUS Busan Asia/Seoul cutoff 12h
  ship A Aurora max 60 kn
  ship B Boreas max 20 kn
  ship C Castor max 20 kn
  ship D Dorado max 20 kn
  ship F Fuji max 20 kn
  ship H Heron max 20 kn
  ship Z Zephyr max 60 kn
  service TP Ocean starts 2027-03-01 voyage 1
    ships A B C D
    call JPTYO Mon 08:00 to Mon 20:00 then 4800 nm at 16 kn
    call USLAX Sun 08:00 to Sun 20:00 then 4800 nm at 16 kn
  service JF Feeder starts 2027-03-03 voyage 1
    ships F
    call JPUKB Wed 18:00 to Wed 22:00 then 360 nm at 12 kn
    call JPTYO Sat 08:00 to Sat 20:00 then 360 nm at 12 kn
  service KF Strait starts 2027-03-01 voyage 1
    ships H
    call KRPUS Mon 08:00 to Mon 20:00 then 360 nm at 12 kn
    call JPUKB Thu 08:00 to Thu 20:00 then 360 nm at 12 kn
  distance JPUKB USLAX 5100 nm

  """

// TP 7 begins on 12 April, but Zephyr only joins it in Los Angeles, after JF 7 on the 14th.
test "a ship isn't asked for a passage that it never makes" with scenarios {
  plan = three_services + """
    distance KRPUS JPUKB 360 nm
    replace KF 1 with Z
    replace JF 7 with Z
    replace TP 7 with Z
    skip TP 7 JPTYO
    """
  with_plan(plan, () => {
    outcome = run_command("{first_week} --max-days {each(34..=38)}")
    expect outcome.exit_code == 0
  })
}

// Aurora leaves Tokyo empty, to sail JF 5 from 31 March. She rejoins her loop in Los Angeles.
test "a ship that goes off to another service has no next port or cargo deadline" with scenarios {
  plan = three_services + """
    distance JPTYO JPUKB 360 nm
    skip TP 1 USLAX
    replace JF 5 with A
    skip TP 5 JPTYO
    """
  with_plan(plan, () => {
    expect run_days("03-01", "03-01", "--max-days {each(7, 90)}").exit_code == 0
    expect rows_of("ports/JPTYO").map(row => row[2..].join(",")) == ["Aurora,TP,1,1,,,,"]
  })
}

test "stopping sooner only cuts the end off each ship's itinerary" (
  changes: List<(Loop, Turn, Change)>,
) {
  start = moment("2027-03-01T00:00:00Z")
  far_off = start + 2400h
  plan = parser.parse(grow(two_loops, changes, far_off)[changes.size])
  whole = schedule.build(plan, far_off)
  for day in 0..70 {
    for ship, route in schedule.build(plan, start + day * 24h).itineraries {
      expect legs(route) == legs(whole.itineraries[ship]).first_items(route.visits.size)
    }
  }
}
