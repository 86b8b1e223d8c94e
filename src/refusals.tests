// What a refusal says, when a plan was read but its ships couldn't sail it.
import server/scenarios { CommandResult, write_file }
import ./helpers/command { run_days, with_plan }
import ./helpers/plans { feeder, idle_weekend, loan_from_south, pacific_shuttle, shuttle, weekend }
import ./helpers/schedules { complaint }

test "a ship can't take a voyage while it's away on another" {
  expect complaint(shuttle + "replace TP 2 with A")
    == "A would be in two places at once: it leaves USLAX on 2027-03-08 06:00 -08:00 (TP 1), "
      + "and is due at JPTYO on 2027-03-08 08:00 +09:00 (TP 2)"
  expect complaint(shuttle + feeder.replace("ships F", "ships A")).contains("two places at once")
}

test "a missing distance is asked for only if the ship has any time to sail it" with scenarios {
  (starts, opens, reason) = each(
    ("2027-03-03", "Wed 08:00", `H needs a line "distance NOR SOU … nm"`),
    ("2027-03-02", "Tue 20:00", "H would be in two places at once"),
  )
  with_plan(loan_from_south(starts, opens), () => {
    expect run_days("03-01", "03-07") == CommandResult {
      exit_code: 1,
      stderr: "sailings: {reason}: it leaves NOR on 2027-03-02 20:00 +00:00 (N 1), and is due at "
        + "SOU on {starts} {opens[4..]} +00:00 (S 1)\n",
    }
  })
}

// A random network found this.
test "a spare that's booked twice on one loop isn't asked for that loop's own distance" {
  plan = """
    port TOKYO Tokyo Asia/Tokyo cutoff 24h
    port OAKLAND Oakland America/Los_Angeles cutoff 24h
    port LONDON London Europe/London cutoff 24h
    ship A Aurora max 25 kn
    ship B Boreas max 25 kn
    ship C Castor max 25 kn
    ship Z Zephyr max 23 kn
    service S Loop starts 2027-03-01 voyage 0
      ships A B C
      call LONDON Mon 00:00 to Mon 12:00 then 400 nm at 20 kn
      call OAKLAND Sat 12:00 to Sat 18:00 then 800 nm at 20 kn
      call TOKYO Mon 00:00 to Mon 06:00 then 900 nm at 20 kn
    replace S 0 with Z
    replace S 2 with Z
    skip S 2 LONDON
    replace S 3 with Z
    """
  expect complaint(plan).starts_with("Z would be in two places at once")
}

// The crossing has 159 hours in winter, and 158 once Los Angeles has moved its clocks forward.
test "the hour that's lost to summer time can make a ship too slow" {
  expect complaint(shuttle.replace("Boreas max 36", "Boreas max 30.4")) == "accepted"
  expect complaint(shuttle.replace("Boreas max 36", "Boreas max 30.3"))
    == "B would need 30.4 kn for 4800 nm, but its top speed is 30.3 kn: it leaves JPTYO on "
      + "2027-03-08 20:00 +09:00 (TP 2), and is due at USLAX on 2027-03-14 18:00 -07:00 (TP 2)"
}

test "a refusal says that the miles were added up only if they were" {
  slow = shuttle + feeder.replace("max 15", "max 6")
  expect complaint(slow).ends_with("(JF 11)")
  skipping = "{slow}skip JF 11 JPNGO\n"
  expect complaint(skipping).contains(`skips. A line "distance JPTYO JPUKB … nm"`)
  expect complaint(skipping + "distance JPUKB JPTYO 450 nm").ends_with("(JF 11)")

  skips = "skip TP 1 JPTYO\nskip TP 3 JPTYO\nskip TP 3 USLAX"
  idle = complaint(shuttle.replace("Aurora max 36", "Aurora max 28") + skips)
  expect idle.contains("for 14000 nm") and idle.contains(`A line "distance USLAX JPTYO … nm"`)
}

test "a ship that's too slow for added-up miles is told the line that would help" with scenarios {
  plan = pacific_shuttle.replace("max 20.5", "max 14") + """
    replace TP 102 with Z
    skip TP 102 JPTYO
    delay TP 102 USLAX by 48h
    skip TP 102 USOAK

    """
  with_plan(plan, () => {
    expect run_days("03-01", "03-31") == CommandResult {
      exit_code: 1,
      stderr: "sailings: Z would need 14.8 kn for 4920 nm, but its top speed is 14.0 kn: it leaves "
        + "USLAX on 2027-03-21 18:00 -07:00 (TP 102), and is due at JPTYO on 2027-04-05 08:00 "
        + "+09:00 (TP 102). Those miles were added up past each port that it skips. A line "
        + "\"distance USLAX JPTYO … nm\" would give the direct miles\n",
    }

    write_file("plan", plan + "distance USLAX JPTYO 4500 nm")
    expect run_days("03-01", "03-31").exit_code == 0
  })
}

test "a refusal doesn't call the last leg's miles added up" {
  plan = shuttle + feeder.replace("max 15", "max 9.9") + weekend + """
    cancel JF 12
    skip JF 11 JPTYO call 4
    """
  expect complaint(plan).starts_with("F would need 10.0 kn for 360 nm")
  expect complaint(plan).ends_with("(WE 21)")
}

test "a refusal doesn't say that miles were added up past an idle voyage" {
  plan = shuttle + feeder.replace("360 nm", "720 nm").replace("max 15", "max 9") + weekend
  expect complaint(plan + idle_weekend).starts_with("F would need 9.5 kn for 720 nm")
  expect complaint(plan + idle_weekend).ends_with("(JF 12)")
}
