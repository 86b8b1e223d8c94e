// These tests run the real main on a simulated machine.
import server/scenarios {
  CommandResult, check_all_or_nothing, check_concurrent, read_file, run_command, write_file,
}
import ./helpers/command {
  command_for, last_row, remarks_of, rows_of, run_days, with_plan, written,
}
import ./helpers/plans {
  example, feeder, north_alone, pacific_shuttle, recovering_at, shuttle, with_hourly,
}

const first_week: Text = command_for("03-01", "03-07")
const second_week: Text = command_for("03-08", "03-14")

test "writes a sheet for each ship and port" with scenarios {
  with_plan(shuttle, () => {
    expect run_command(first_week) == CommandResult {
      stdout: "Wrote 2 calls (0 skipped or canceled) and 1 port-to-port sailing.\n",
    }

    expect read_file("sheets/ships/A.txt") == """
      Schedule of Aurora (A), 2027-03-01 to 2027-03-07
      Times are local. Miles and knots are from the previous call. Top speed 36.0 kn.

      Service  Voyage  Call  Port   Port name    Arrives                      Departs                      Miles  Knots  Remarks
      TP            1     1  JPTYO  Tokyo        Mon 2027-03-01 08:00 +09:00  Mon 2027-03-01 20:00 +09:00
                          2  USLAX  Los Angeles  Sun 2027-03-07 18:00 -08:00  Mon 2027-03-08 06:00 -08:00   4800   30.2

      """
    for name in ["ships/B.txt", "ports/JPTYO.txt", "ports/USLAX.txt"] {
      expect read_file("sheets/{name}") is not none
    }
  })
}

test "a port-to-port table has deadlines, transit hours and a line for each ship" with scenarios {
  with_plan(shuttle + feeder + "skip JF 13 JPNGO", () => {
    expect run_command(second_week).exit_code == 0
    expect read_file("sheets/connections/USLAX.txt") == """
      Sailings from Los Angeles (USLAX), 2027-03-08 to 2027-03-14
      Times are local. Each further line of a sailing is a transfer.

      No.  Destination  Cargo deadline               Transit hours  From   Departs                      To     Arrives                      Service  Voyage  Ship
        1  JPTYO        Fri 2027-03-05 18:00 -08:00         153:00  USLAX  Mon 2027-03-08 06:00 -08:00  JPTYO  Mon 2027-03-15 08:00 +09:00  TP            1  Aurora
        2  JPUKB        Fri 2027-03-05 18:00 -08:00         249:00  USLAX  Mon 2027-03-08 06:00 -08:00  JPTYO  Mon 2027-03-15 08:00 +09:00  TP            1  Aurora
                                                                    JPTYO  Tue 2027-03-16 08:00 +09:00  JPUKB  Fri 2027-03-19 08:00 +09:00  JF           13  Fuji

      """

    for limit in ["--max-transfers 0", "--max-days 10"] {
      expect run_command("{second_week} {limit}").exit_code == 0
      expect read_file("sheets/connections/USLAX.txt") is some(text)
        and text.contains("153:00")
        and not text.contains("JPUKB")
    }
  })
}

test "the example can be sailed" with scenarios {
  with_plan(example, () => {
    march = run_days("03-01", "03-31")
    expect march.stdout.starts_with("Wrote 57 calls (5 skipped or canceled)") and march.stderr == ""
  })
}

test "the limits leave the example fewer sailings" with scenarios {
  with_plan(example, () => {
    limits = "--max-transfers 1 --max-days 25"
    expect run_command("{command_for("03-01", "03-31")} {limits}") == CommandResult {
      stdout: "Wrote 57 calls (5 skipped or canceled) and 163 port-to-port sailings.\n",
    }
  })
}

test "a mistake in the plan exits with 1, and leaves the earlier sheets" with scenarios {
  with_plan(shuttle, () => {
    expect run_command(first_week).exit_code == 0
    before = read_file("sheets/ships/A.txt")
    write_file("plan", shuttle.replace("ships A B", ""))
    expect run_command(second_week)
      == CommandResult { exit_code: 1, stderr: "sailings: line 5: TP has no ships\n" }
    expect read_file("sheets/ships/A.txt") == before
  })
}

test "an exception far in the future gets a note, in case its number is a slip" with scenarios {
  voyage = each(222, 999_999_999)
  with_plan(shuttle + "skip TP 2 USLAX\nskip TP {voyage} USLAX", () => {
    noted = run_command(first_week)
    expect noted.exit_code == 0
    expect noted.stderr
      == "sailings: note: TP {voyage} is beyond these sheets, so its exceptions aren't used\n"
  })
}

test "a ship's next port and cargo deadline are shown, though it skips whole turns" with scenarios {
  var plan: Text = shuttle
  for voyage in 3..=each(3, 7) by 2 { plan += "skip TP {voyage} JPTYO\nskip TP {voyage} USLAX\n" }
  with_plan(plan, () => {
    expect run_days("03-01", "03-07", "--max-days 7").exit_code == 0
    expect written("ports/USLAX").contains("Aurora,TP,1,2,JPTYO,JPTYO,2027-03-05T18:00-08:00,")
  })
}

// Zephyr's only call on TP 3 comes as TP 5 begins. The run looks two turns ahead, and reaches TP 5.
test "a turn that's left with only its discharge-only call still lengthens the run" with scenarios {
  plan = shuttle + "ship Z Zephyr max 36 kn\nreplace TP 3 with Z\ndelay TP 5 USLAX by 1h\n"
  with_plan(plan + "skip TP 3 JPTYO", () => {
    expect run_command("{first_week} --max-days 7").stderr.contains("TP 5 is beyond these sheets")
    write_file("plan", plan + "skip TP 3 JPTYO\nskip TP 3 USLAX")
    outcome = run_command("{first_week} --max-days 7")
    expect outcome.exit_code == 0 and outcome.stderr == ""
  })
}

test "a ship's next port is shown, though the clocks go back before its next turn" with scenarios {
  plan = """
    port USLAX "Los Angeles" America/Los_Angeles cutoff 24h
    port USOAK Oakland America/Los_Angeles cutoff 24h
    ship A Aurora max 15 kn
    service CA Coast starts 2027-11-01 voyage 1
      ships A
      call USLAX Mon 23:30 to Tue 08:00 then 370 nm at 12 kn
      call USOAK Thu 08:00 to Thu 20:00 then 370 nm at 12 kn
    skip CA 1 USOAK
    """
  with_plan(plan, () => {
    expect run_days("11-01", "11-01", "--max-days 7").exit_code == 0
    expect written("ports/USLAX").contains("Aurora,CA,1,1,,USLAX,2027-10-31T23:30-07:00,")
  })
}

// Aurora's loop takes four weeks. A feeder runs from Kobe, and another service from Busan.
const three_services: Str = """
  port JPTYO Tokyo Asia/Tokyo cutoff 24h
  port USLAX "Los Angeles" America/Los_Angeles cutoff 48h
  port JPUKB Kobe Asia/Tokyo cutoff 12h
  port KRPUS Busan Asia/Seoul cutoff 12h
  ship A Aurora max 60 kn
  ship B Boreas max 20 kn
  ship C Castor max 20 kn
  ship D Dorado max 20 kn
  ship F Fuji max 20 kn
  ship H Heron max 20 kn
  ship Z Zephyr max 60 kn
  service TP Ocean starts 2027-03-01 voyage 1
    ships A B C D
    call JPTYO Mon 08:00 to Mon 20:00 then 4800 nm at 16 kn
    call USLAX Sun 08:00 to Sun 20:00 then 4800 nm at 16 kn
  service JF Feeder starts 2027-03-03 voyage 1
    ships F
    call JPUKB Wed 18:00 to Wed 22:00 then 360 nm at 12 kn
    call JPTYO Sat 08:00 to Sat 20:00 then 360 nm at 12 kn
  service KF Strait starts 2027-03-01 voyage 1
    ships H
    call KRPUS Mon 08:00 to Mon 20:00 then 360 nm at 12 kn
    call JPUKB Thu 08:00 to Thu 20:00 then 360 nm at 12 kn
  distance JPUKB USLAX 5100 nm

  """

// TP 7 begins on 12 April, but Zephyr only joins it in Los Angeles, after JF 7 on the 14th.
test "a ship isn't asked for a passage that it never makes" with scenarios {
  plan = three_services + """
    distance KRPUS JPUKB 360 nm
    replace KF 1 with Z
    replace JF 7 with Z
    replace TP 7 with Z
    skip TP 7 JPTYO
    """
  with_plan(plan, () => {
    outcome = run_command("{first_week} --max-days {each(34..=38)}")
    expect outcome.exit_code == 0
  })
}

// Aurora leaves Tokyo empty, to sail JF 5 from 31 March. She rejoins her loop in Los Angeles.
test "a ship that goes off to another service has no next port or cargo deadline" with scenarios {
  plan = three_services + """
    distance JPTYO JPUKB 360 nm
    skip TP 1 USLAX
    replace JF 5 with A
    skip TP 5 JPTYO
    """
  with_plan(plan, () => {
    expect run_days("03-01", "03-01", "--max-days {each(7, 90)}").exit_code == 0
    expect rows_of("ports/JPTYO").map(row => row[2..].join(",")) == ["Aurora,TP,1,1,,,,"]
  })
}

test "naming a discharge-only call that isn't there is a mistake, whatever the period"
    with scenarios {
  voyage = each(101, 999_999_999)
  with_plan(pacific_shuttle + "skip TP {voyage} JPTYO call 4\ncancel TP 102", () => {
    expect run_days("03-01", "03-31") == CommandResult {
      exit_code: 1,
      stderr: "sailings: line 14: TP {voyage} has no \"discharge only\" call\n",
    }
  })
}

test "a wrong number at the loop's first port is told the discharge-only call's too"
    with scenarios {
  with_plan(pacific_shuttle + "replace TP 104 with Z\nskip TP 104 JPTYO call 5", () => {
    expect run_days("03-01", "03-31") == CommandResult {
      exit_code: 1,
      stderr: "sailings: line 15: expected 1 or 4, but found \"5\"\n",
    }
  })
}

test "a remark says which of the feeder's two Busan calls made her late" with scenarios {
  with_plan(example + "delay JPF 9 KRPUS call 1 by 96h", () => {
    expect run_days("03-01", "03-31").exit_code == 0
    expect remarks_of("HERON").has("9.2 90:46 hours late from JPF 9 KRPUS call 1")
  })
}

test "a recovery speed above the top speed is a mistake" with scenarios {
  with_plan(recovering_at("22.1"), () => {
    refused = run_days("03-01", "03-31")
    expect refused.exit_code == 1 and refused.stderr.starts_with("sailings: line 4: ")
  })
}

test "a word after \"hourly\" is a mistake" with scenarios {
  with_plan(with_hourly(recovering_at("20"), ["USOAK"]).replace("hourly", "hourly 30m"), () => {
    expect run_days("03-01", "03-31") == CommandResult {
      exit_code: 1,
      stderr: "sailings: line 3: expected the end of the line, but found \"30m\"\n",
    }
  })
}

// Egret is in Hakata from Monday, and Heron only on Wednesday. Both meet Ibis in Busan.
const two_feeders: Str = """
  port JPHKT Hakata Asia/Tokyo cutoff 12h
  port KRPUS Busan Asia/Seoul cutoff 24h hub 18h
  port CNSHA Shanghai Asia/Shanghai cutoff 24h
  ship E Egret max 17 kn
  ship H Heron max 17 kn
  ship I Ibis max 17 kn
  service F1 "First Feeder" starts 2027-03-01 voyage 1
    ships E
    call JPHKT Mon 08:00 to Wed 20:00 then 115 nm at 12 kn
    call KRPUS Thu 08:00 to Thu 18:00 then 115 nm at 12 kn
  service F2 "Second Feeder" starts 2027-03-03 voyage 1
    ships H
    call JPHKT Wed 08:00 to Wed 18:00 then 115 nm at 12 kn
    call KRPUS Thu 08:00 to Thu 18:00 then 115 nm at 12 kn
  service YS "Yellow Sea" starts 2027-03-05 voyage 1
    ships I
    call KRPUS Fri 08:00 to Fri 20:00 then 490 nm at 14 kn
    call CNSHA Sun 08:00 to Sun 20:00 then 490 nm at 14 kn

  """

// Lists Hakata's sailings to a port, each as its ships.
fn from_hakata(to: Str) -> List<Text> {
  rows = rows_of("connections/JPHKT").filter(row => row[1] == to)
  rows.group_by(row => row[0]).values().map(rides => rides.map(row => row[10]).join(" "))
}

test "a connection isn't beaten by a later departure whose cargo is due sooner" with scenarios {
  with_plan(two_feeders, () => {
    expect run_days("03-01", "03-03") == CommandResult {
      stdout: "Wrote 2 calls (0 skipped or canceled) and 4 port-to-port sailings.\n",
    }

    expect from_hakata("CNSHA") == ["Heron Ibis", "Egret Ibis"]
  })
}

test "of two connections that leave together, the later cargo deadline wins" with scenarios {
  with_plan(two_feeders.replace("Wed 18:00", "Wed 20:00"), () => {
    expect run_days("03-01", "03-03") == CommandResult {
      stdout: "Wrote 2 calls (0 skipped or canceled) and 3 port-to-port sailings.\n",
    }

    expect from_hakata("CNSHA") == ["Heron Ibis"]
  })
}

test "cargo deadlines are compared to the minute, and a tie is listed once" with scenarios {
  (window, count) = each(
    ("Mon 08:01 to Wed 18:00", 2),
    ("Mon 08:00 to Wed 18:00", 1),
    ("Mon 08:00 to Wed 20:00", 1),
    ("Mon 07:59 to Wed 20:00", 1),
  )
  with_plan(two_feeders.replace("03-03", "03-01").replace("Wed 08:00 to Wed 18:00", window), () => {
    expect run_days("03-01", "03-03").exit_code == 0
    expect from_hakata("CNSHA").size == count
    expect from_hakata("KRPUS") == ["Heron", "Egret"]
  })
}

test "a line that needs a call's number isn't offered the discharge-only call's" with scenarios {
  plan = north_alone + """
      call HUB Thu 08:00 to Thu 18:00 then 5 nm at 14 kn
    cancel N 2
    skip N 1 HUB
    """
  with_plan(plan, () => {
    expect run_days("03-01", "03-07") == CommandResult {
      exit_code: 1,
      stderr: "sailings: line 12: N calls at HUB more than once, so add \"call\" and 1 or 3\n",
    }
  })
}

test "a second hold is a mistake, though a delay comes between the two" with scenarios {
  with_plan(north_alone + "hold N 1 NOR by 2h\ndelay N 1 NOR by 2h\nhold N 1 NOR by 3h", () => {
    expect run_days("03-01", "03-07")
      == CommandResult { exit_code: 1, stderr: "sailings: line 12: that call is already held\n" }
  })
}

// The clocks go forward on Sunday 14 March, so the first leg has 49 hours and not 50.
const coast: Str = """
  port NYC NYC America/New_York cutoff 12h
  port SAV SAV America/New_York cutoff 12h
  ship A A max 22 kn
  ship B B max 22 kn
  service X X starts 2027-03-13 voyage 1
    ships A B
    call NYC Sat 08:00 to Sat 18:00 then 700 nm at 14 kn
    call SAV Mon 20:00 to Tue 08:00 then 700 nm at 14 kn
  """

test "a clock change on the first voyage doesn't add a week to the others" with scenarios {
  with_plan(coast.replace("ships A B", each("ships A B", "ships A")), () => {
    expect run_days("03-13", "03-16") == CommandResult {
      stdout: "Wrote 2 calls (0 skipped or canceled) and 2 port-to-port sailings.\n",
    }

    expect last_row("ships/A").ends_with(",700,14.3,")

    expect run_days("06-01", "06-14").exit_code == 0
    expect rows_of("connections/NYC").map(row => row[3]) == ["50:00", "50:00"]
  })
}

test "the first voyage's top speed is still checked in real hours" with scenarios {
  with_plan(coast.replace("A max 22", "A max 14.2"), () => {
    expect run_days("03-13", "03-16").stderr
      .starts_with("sailings: A would need 14.3 kn for 700 nm")
  })
}

test "a wrong command line exits with 2" with scenarios {
  with_plan(shuttle, () => {
    for dates in [
      "2027-03-02 --to 2027-03-01",
      "2027-02-30 --to 2027-03-01",
      "2027-03-01 --to 9999-12-31",
    ] {
      expect run_command("plan --out sheets --from {dates}").exit_code == 2
    }

    expect run_command("--help").stdout.contains("usage")
  })
}

test "a folder with someone else's file in it is left alone" with scenarios {
  name = each("notes.txt", "ships/notes.txt")
  has_sheets = each(true, false)
  with_plan(shuttle, () => {
    if has_sheets { expect run_command(first_week).exit_code == 0 }
    write_file("sheets/{name}", "mine")
    refused = run_command(second_week)
    expect refused.exit_code == 2 and refused.stderr.contains("which this program didn't write")
    expect read_file("sheets/{name}") == "mine"
  })
}

test "whatever fails, the sheets are all old or all new" with scenarios {
  with_plan(shuttle, () => {
    expect run_command(first_week).exit_code == 0
    check_all_or_nothing(second_week)
  })
}

test "two runs at once act as if one came after the other" with scenarios {
  with_plan(shuttle, () => check_concurrent(first_week, second_week, busy: ["busy"]))
}
