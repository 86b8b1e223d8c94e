// The rules on the "discharge only" call: which voyages have one, that its exceptions are its own,
// and what becomes of the cargo if it's skipped. parser.tests has those on naming it.
import server/scenarios { CommandResult }
import ./helpers/command { last_row, run_days, sailings_from, with_plan }
import ./helpers/plans { feeder, loan, north_alone, pacific_shuttle, relief, shuttle }
import ./helpers/schedules { complaint, march, track_of }

test "a ship whose next turn is canceled brings its cargo home, and waits there" {
  expect track_of(0, shuttle + "cancel TP 3") == "(0) 1.1 4800 1.2 4600 1.3 (0) 5.1 4800 5.2"
  expect march(shuttle + "cancel TP 3").dropped.map(call => (call.voyage, call.number, call.status))
    == [(3, 1, :canceled), (3, 2, :canceled)]
}

test "a replacement sails one round trip" {
  expect track_of(0, shuttle + relief) == "(0) 1.1 4800 1.2 4600 1.3 (0) 5.1 4800 5.2"
  expect track_of(2, shuttle + relief) == "(0) 3.1 4800 3.2 4600 3.3"
  expect complaint(shuttle + relief.replace("36", "30")).starts_with("C would need 30.4 kn")
}

test "a ship makes its discharge-only call, though the next turn's first call is skipped" {
  plan = shuttle + "skip TP 3 JPTYO\n" + each(relief, "cancel TP 3")
  expect track_of(0, plan) == "(0) 1.1 4800 1.2 4600 1.3 (0) 5.1 4800 5.2"
}

test "a skip of a replacement's first call leaves the homecoming ship's call" with scenarios {
  with_plan(pacific_shuttle + "replace TP 105 with Z\nskip TP 105 JPTYO", () => {
    expect run_days("03-01", "03-31") == CommandResult {
      stdout: "Wrote 12 calls (1 skipped or canceled) and 19 port-to-port sailings.\n",
    }

    expect last_row("ships/A").starts_with("TP,101,4,JPTYO,Tokyo,2027-03-29T08:00+09:00,")
    expect last_row("ships/Z").starts_with("TP,105,1,JPTYO,Tokyo,SKIPPED,")
  })
}

test "a skip of the homecoming ship's call leaves the replacement's" with scenarios {
  with_plan(pacific_shuttle + "skip TP 101 JPTYO call 4\nreplace TP 105 with Z", () => {
    expect run_days("03-17", "03-31") == CommandResult {
      stdout: "Wrote 8 calls (1 skipped or canceled) and 12 port-to-port sailings.\n",
    }

    expect last_row("ships/A") == "TP,101,4,JPTYO,Tokyo,SKIPPED,,,,was due 2027-03-29T08:00+09:00"
    expect last_row("ships/Z").starts_with("TP,105,1,JPTYO,Tokyo,2027-03-29T08:00+09:00,")
  })
}

test "a delay of the homecoming ship's call counts from its berth window" with scenarios {
  with_plan(pacific_shuttle + "cancel TP 105\ndelay TP 101 JPTYO call 4 by 72h", () => {
    expect run_days("03-01", "03-31") == CommandResult {
      stdout: "Wrote 11 calls (1 skipped or canceled) and 19 port-to-port sailings.\n",
    }

    expect run_days("04-01", "04-01").exit_code == 0
    expect last_row("ports/JPTYO")
      == "2027-04-01T08:00+09:00,2027-04-01T20:00+09:00,Aurora,TP,101,4,USOAK,,,"
        + "72:00 hours late; discharge only"
  })
}

test "a delay of a replacement's first call leaves the homecoming ship on time" with scenarios {
  with_plan(pacific_shuttle + "replace TP 105 with Z\ndelay TP 105 JPTYO by 24h", () => {
    expect run_days("03-29", "03-29") == CommandResult {
      stdout: "Wrote 1 call (0 skipped or canceled) and 0 port-to-port sailings.\n",
    }

    expect last_row("ships/A").starts_with("TP,101,4,JPTYO,Tokyo,2027-03-29T08:00+09:00,")
  })
}

test "no cargo stays aboard past a skipped discharge-only call" {
  plan = shuttle + "skip TP 1 JPTYO call 3\n" + each(relief, "cancel TP 3")
  expect track_of(0, plan) == "(0) 1.1 4800 1.2 (4600) 5.1 4800 5.2"
}

// Zephyr begins N 2 a week before the call that she skips would have opened.
test "a ship that skips a discharge-only call on her way to the same service sails empty"
    with scenarios {
  plan = north_alone.replace("ships H", "ships H K") + """
    ship Z Zephyr max 18 kn
    replace N 1 with Z
    replace N 2 with Z
    skip N 1 HUB call 3
    """
  with_plan(plan, () => {
    expect run_days("03-01", "03-07") == CommandResult {
      stdout: "Wrote 2 calls (0 skipped or canceled) and 1 port-to-port sailing.\n",
    }

    expect last_row("ports/NOR").ends_with("Zephyr,N,1,2,HUB,,,replaces Heron")
  })
}

// Fuji's "discharge only" call would open on Tuesday 9 March at 00:00.
test "cargo passes a skipped discharge-only call only for another service's that opens sooner" {
  (starts, opens, miles) = each(("08", "Mon 23:59", "360"), ("09", "Tue 00:00", "(360)"))
  plan = shuttle + feeder + """
    service WE Other starts 2027-03-{starts} voyage 21
      ships G
      call JPTYO {opens} to Tue 08:00 then 100 nm at 12 kn
      call JPNGO Wed 08:00 to Wed 20:00 then 110 nm at 12 kn
    replace WE 21 with F
    delay WE 21 JPTYO by 2h
    cancel JF 12
    cancel JF 13
    skip JF 11 JPTYO call 4
    """
  expect track_of(3, "ship G Ginga max 15 kn\n{plan}").contains("11.3 {miles} 21.1")
}

test "a lent ship that's home before her skipped discharge-only call brings cargo" with scenarios {
  with_plan(loan + "skip S 2 HUB call 3", () => {
    expect run_days("03-08", "03-14") == CommandResult {
      stdout: "Wrote 5 calls (0 skipped or canceled) and 6 port-to-port sailings.\n",
    }

    expect sailings_from("SOU")[0] == "1: SOU 12T20:00 HUB 15T08:00 S"
  })
}
