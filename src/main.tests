// The command as a whole: its sheets, its options, its exit codes and its folder. The tests of each
// rule on ships and cargo are beside the module that has that rule.
import server/scenarios {
  CommandResult, check_all_or_nothing, check_concurrent, read_file, run_command, write_file,
}
import ./helpers/command { command_for, first_week, run_days, second_week, with_plan }
import ./helpers/plans { example, feeder, shuttle }

test "writes a sheet for each ship and port" with scenarios {
  with_plan(shuttle, () => {
    expect run_command(first_week) == CommandResult {
      stdout: "Wrote 2 calls (0 skipped or canceled) and 1 port-to-port sailing.\n",
    }

    expect read_file("sheets/ships/A.txt") == """
      Schedule of Aurora (A), 2027-03-01 to 2027-03-07
      Times are local. Miles and knots are from the previous call. Top speed 36.0 kn.

      Service  Voyage  Call  Port   Port name    Arrives                      Departs                      Miles  Knots  Remarks
      TP            1     1  JPTYO  Tokyo        Mon 2027-03-01 08:00 +09:00  Mon 2027-03-01 20:00 +09:00
                          2  USLAX  Los Angeles  Sun 2027-03-07 18:00 -08:00  Mon 2027-03-08 06:00 -08:00   4800   30.2

      """
    for name in ["ships/B.txt", "ports/JPTYO.txt", "ports/USLAX.txt"] {
      expect read_file("sheets/{name}") is not none
    }
  })
}

test "a port-to-port table has deadlines, transit hours and a line for each ship" with scenarios {
  with_plan(shuttle + feeder + "skip JF 13 JPNGO", () => {
    expect run_command(second_week).exit_code == 0
    expect read_file("sheets/connections/USLAX.txt") == """
      Sailings from Los Angeles (USLAX), 2027-03-08 to 2027-03-14
      Times are local. Each further line of a sailing is a transfer.

      No.  Destination  Cargo deadline               Transit hours  From   Departs                      To     Arrives                      Service  Voyage  Ship
        1  JPTYO        Fri 2027-03-05 18:00 -08:00         153:00  USLAX  Mon 2027-03-08 06:00 -08:00  JPTYO  Mon 2027-03-15 08:00 +09:00  TP            1  Aurora
        2  JPUKB        Fri 2027-03-05 18:00 -08:00         249:00  USLAX  Mon 2027-03-08 06:00 -08:00  JPTYO  Mon 2027-03-15 08:00 +09:00  TP            1  Aurora
                                                                    JPTYO  Tue 2027-03-16 08:00 +09:00  JPUKB  Fri 2027-03-19 08:00 +09:00  JF           13  Fuji

      """

    for limit in ["--max-transfers 0", "--max-days 10"] {
      expect run_command("{second_week} {limit}").exit_code == 0
      expect read_file("sheets/connections/USLAX.txt") is some(text)
        and text.contains("153:00")
        and not text.contains("JPUKB")
    }
  })
}

test "the example can be sailed" with scenarios {
  with_plan(example, () => {
    march = run_days("03-01", "03-31")
    expect march.stdout.starts_with("Wrote 57 calls (5 skipped or canceled)") and march.stderr == ""
  })
}

test "the limits leave the example fewer sailings" with scenarios {
  with_plan(example, () => {
    limits = "--max-transfers 1 --max-days 25"
    expect run_command("{command_for("03-01", "03-31")} {limits}") == CommandResult {
      stdout: "Wrote 57 calls (5 skipped or canceled) and 163 port-to-port sailings.\n",
    }
  })
}

test "a wrong command line exits with 2" with scenarios {
  with_plan(shuttle, () => {
    for dates in [
      "2027-03-02 --to 2027-03-01",
      "2027-02-30 --to 2027-03-01",
      "2027-03-01 --to 9999-12-31",
    ] {
      expect run_command("plan --out sheets --from {dates}").exit_code == 2
    }

    expect run_command("--help").stdout.contains("usage")
  })
}

test "a mistake in the plan exits with 1, and leaves the earlier sheets" with scenarios {
  with_plan(shuttle, () => {
    expect run_command(first_week).exit_code == 0
    before = read_file("sheets/ships/A.txt")
    write_file("plan", shuttle.replace("ships A B", ""))
    expect run_command(second_week)
      == CommandResult { exit_code: 1, stderr: "sailings: line 5: TP has no ships\n" }
    expect read_file("sheets/ships/A.txt") == before
  })
}

test "a folder with someone else's file in it is left alone" with scenarios {
  name = each("notes.txt", "ships/notes.txt")
  has_sheets = each(true, false)
  with_plan(shuttle, () => {
    if has_sheets { expect run_command(first_week).exit_code == 0 }
    write_file("sheets/{name}", "mine")
    refused = run_command(second_week)
    expect refused.exit_code == 2 and refused.stderr.contains("which this program didn't write")
    expect read_file("sheets/{name}") == "mine"
  })
}

test "whatever fails, the sheets are all old or all new" with scenarios {
  with_plan(shuttle, () => {
    expect run_command(first_week).exit_code == 0
    check_all_or_nothing(second_week)
  })
}

test "two runs at once act as if one came after the other" with scenarios {
  with_plan(shuttle, () => check_concurrent(first_week, second_week, busy: ["busy"]))
}
