// The rules on hourly ports: which hour is nearest, when a late ship takes it, and what the command
// then writes.
import tzdata
import server/scenarios { CommandResult, run_command }
import ./helpers/command { command_for, remarks_of, run_days, with_plan, written }
import ./helpers/plans { hourly_nagoya, recovering_at, shuttle, with_hourly }
import ./helpers/schedules { check_knock_on, lateness_of, march }
import ./helpers/times { moment }

fn nearest(name: Str, at: Str) -> Text {
  clock = tzdata.load(name) else panic("a known zone")
  clock.format("%d %R%:z", nearest_hour(clock, moment(at)))
}

test "the nearest hour goes by the port's clock, and half past goes up" {
  expect nearest("Asia/Kolkata", "2027-03-01T10:00:00+05:30") == "01 10:00+05:30"
  expect nearest("Asia/Kolkata", "2027-03-01T10:29:00+05:30") == "01 10:00+05:30"
  expect nearest("Asia/Kolkata", "2027-03-01T10:30:00+05:30") == "01 11:00+05:30"
  expect nearest("America/St_Johns", "2027-03-01T23:46:00-03:30") == "02 00:00-03:30"
}

test "an hour that the clocks jump over isn't one, and one that they repeat counts twice" {
  expect nearest("America/Los_Angeles", "2027-03-14T01:40:00-08:00") == "14 03:00-07:00"
  expect nearest("America/Los_Angeles", "2027-11-07T01:20:00-07:00") == "07 01:00-07:00"
  expect nearest("America/Los_Angeles", "2027-11-07T01:40:00-07:00") == "07 01:00-08:00"
  expect nearest("America/Los_Angeles", "2027-11-07T01:20:00-08:00") == "07 01:00-08:00"
  expect nearest("Pacific/Chatham", "2027-09-26T02:40:00+12:45") == "26 04:00+13:45"
}

test "the nearest hour goes by real time as the clocks change by half an hour" {
  // Lord Howe's clocks jump from 02:00 to 02:30, so 03:00 is 90 minutes after 01:00.
  expect nearest("Australia/Lord_Howe", "2027-10-03T01:44:00+10:30") == "03 01:00+10:30"
  expect nearest("Australia/Lord_Howe", "2027-10-03T01:45:00+10:30") == "03 03:00+11:00"

  // Venezuela's jumped from 02:30 to 03:00, so 02:00 was nearer than 04:00 too.
  expect nearest("America/Caracas", "2016-05-01T03:05:00-04:00") == "01 03:00-04:00"
}

// Fuji still recovers at 15 kn, so she gets to Nagoya 10:40 less late than she left Tokyo.
fn late_to_nagoya(top_speed: Str, hold: Str, more: Str = "") -> List<Text> {
  plan = hourly_nagoya.replace("max 15 kn", "max {top_speed} kn recover 15 kn")
  lateness_of(2, "{plan}hold JF 12 JPTYO by {hold}\n{more}")
}

test "a carried call at an hourly port takes the nearest hour, and half past goes up" {
  expect late_to_nagoya("20", "11h9m").is_empty()
  expect late_to_nagoya("20", each("11h10m", "11h40m", "12h9m")) == ["12.2 1:00"]
  expect late_to_nagoya("20", "12h10m") == ["12.2 2:00"]
}

// She gains 19:20 on the way to Kobe, which rounds nothing.
test "the next call is worked out from the rounded one's departure" {
  expect late_to_nagoya("20", each("30h10m", "31h9m")) == ["12.2 20:00", "12.3 0:40"]
}

test "a call whose nearest hour isn't after it's due arrives when it's due" {
  delay = "delay JF 12 JPNGO by 2h10m"
  expect late_to_nagoya("20", each("0h", "12h50m", "12h51m", "13h9m"), delay) == ["12.2 2:10"]
  expect late_to_nagoya("20", "13h10m", delay) == ["12.2 3:00"]
}

// 200 nm take 13:20 at 15 kn, and just under 13:00 at 15.4.
test "a ship takes the next hour if the nearest would need more than her top speed" {
  expect late_to_nagoya("15", "12h40m") == ["12.2 2:00"]
  expect late_to_nagoya("15", "12h41m") == ["12.2 3:00"]
  expect late_to_nagoya("15.4", "13h") == ["12.2 2:00"]
  expect late_to_nagoya("15.4", "13h1m") == ["12.2 3:00"]
}

test "a ship takes the next hour if she can't be there when due" {
  expect late_to_nagoya("15", "10h41m") == ["12.2 1:00"]

  // She'd get there 2:25 late, or 2:05 at her top speed.
  expect late_to_nagoya("15.4", "13h5m", "delay JF 12 JPNGO by 2h4m") == ["12.2 3:00"]
  expect late_to_nagoya("15.4", "13h5m", "delay JF 12 JPNGO by 2h5m") == ["12.2 2:05"]
}

test "rounding never brings a ship in before she has left" {
  plan = with_hourly(shuttle, ["JPTYO"]) + "skip TP 2 USLAX\n"
  expect lateness_of(1, plan + "hold TP 2 JPTYO by 336h{each(0, 1, 28, 59)}m") == ["4.1 13:00"]
}

test "a call that its own delay keeps from being carried doesn't wait for the hour" {
  expect late_to_nagoya("20", "11h20m") == ["12.2 1:00"]
  expect late_to_nagoya("20", "11h20m", "delay JF 12 JPNGO by 0h45m") == ["12.2 0:45"]
}

test "a hold that's a minute longer brings no call forward at an hourly port" {
  plan = hourly_nagoya.replace("max 15 kn", "max {each("15", "15.2", "20")} kn recover 15 kn")
    + each("", "delay JF 12 JPNGO by 0h10m\n", "delay JF 12 JPNGO by 0h45m\n")
  var before = march(plan)
  for minutes in 10 * 60..13 * 60 {
    after = march("{plan}hold JF 12 JPTYO by {minutes / 60}h{minutes % 60}m")
    check_knock_on(before, after, (1, 12, 1))
    before = after
  }
}

const all_of_march = "Wrote 11 calls (0 skipped or canceled) and 22 port-to-port sailings.\n"

test "every sheet has a carried call on the hour at an hourly port" with scenarios {
  with_plan(with_hourly(recovering_at("20"), ["USOAK"]) + "hold TP 101 USLAX by 36h", () => {
    expect run_days("03-01", "03-31") == CommandResult {
      stdout: all_of_march + "Lateness carries on to 1 call, by up to 18:00 hours.\n",
    }

    (arrives, departs) = ("2027-03-17T01:00-07:00", "2027-03-18T11:00-07:00")
    remark = "18:00 hours late from TP 101 USLAX"
    expect written("ships/A").contains("{arrives},{departs},370,19.5,{remark}")
    expect written("ports/USOAK")
      .contains("{arrives},{departs},Aurora,TP,101,3,USLAX,JPTYO,2027-03-15T01:00-07:00,{remark}")
    expect written("connections/USLAX")
      .contains("19:00,USLAX,2027-03-16T06:00-07:00,USOAK,{arrives}")
  })
}

test "lateness is rounded again at each hourly port, hub or not" with scenarios {
  plan = with_hourly(recovering_at("20"), ["JPTYO", "USOAK"])
  with_plan(plan + "hold TP 101 USLAX by 100h59m", () => {
    expect run_days("03-01", "03-31") == CommandResult {
      stdout: all_of_march + "Lateness carries on to 2 calls, by up to 82:00 hours.\n",
    }

    expect remarks_of("A").has("105.1 47:00 hours late from TP 101 USLAX")
  })
}

test "a call that's rounded back to when it's due isn't carried" with scenarios {
  lines = "hold TP 101 USLAX by 18h50m\ndelay TP 101 USOAK by 0h10m"
  with_plan(with_hourly(recovering_at("20"), ["USOAK"]) + lines, () => {
    expect run_days("03-01", "03-31") == CommandResult { stdout: all_of_march }
    expect remarks_of("A") == ["101.2 held 18:50 hours", "101.3 0:10 hours late"]
  })
}

test "an hourly port doesn't round a call's own delay" with scenarios {
  with_plan(with_hourly(recovering_at("20"), ["USLAX"]) + "delay TP 101 USLAX by 30h20m", () => {
    expect run_days("03-01", "03-31") == CommandResult {
      stdout: all_of_march + "Lateness carries on to 1 call, by up to 11:50 hours.\n",
    }
  })
}

test "a call that's rounded before the period moves the next one" with scenarios {
  with_plan(with_hourly(recovering_at("20"), ["USOAK"]) + "hold TP 101 USLAX by 90h10m", () => {
    expect run_command(command_for("03-25", "04-04")) == CommandResult {
      stdout: "Wrote 4 calls (0 skipped or canceled) and 8 port-to-port sailings.\n"
        + "Lateness carries on to 1 call, by up to 36:30 hours.\n",
    }
  })
}

test "India's whole hours are half past in UTC" with scenarios {
  plan = """
    port AEJEA "Jebel Ali" Asia/Dubai cutoff 24h hub 12h
    port INNSA "Nhava Sheva" Asia/Kolkata cutoff 24h hub 18h hourly
    ship H Heron max 22 kn recover 18 kn
    service GI "Gulf India" starts 2027-03-01 voyage 1
      ships H
      call AEJEA Mon 08:00 to Mon 20:00 then 1080 nm at 16 kn
      call INNSA Thu 20:00 to Fri 08:00 then 1080 nm at 16 kn
    hold GI 2 AEJEA by 30h10m
    """
  with_plan(plan, () => {
    expect run_days("03-01", "03-31") == CommandResult {
      stdout: "Wrote 9 calls (0 skipped or canceled) and 9 port-to-port sailings.\n"
        + "Lateness carries on to 2 calls, by up to 20:00 hours.\n",
    }
  })
}

test "rounding may leave a ship further past due than she left late" with scenarios {
  with_plan(with_hourly(recovering_at("10"), ["USOAK"]) + "hold TP 101 USLAX by 5h40m", () => {
    expect run_days("03-01", "03-21") == CommandResult {
      stdout: "Wrote 6 calls (0 skipped or canceled) and 12 port-to-port sailings.\n"
        + "Lateness carries on to 1 call, by up to 6:00 hours.\n",
    }
  })
}
