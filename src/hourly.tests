import tzdata
import ./helpers/times { moment }

fn nearest(name: Str, at: Str) -> Text {
  clock = tzdata.load(name) else panic("a known zone")
  clock.format("%d %R%:z", nearest_hour(clock, moment(at)))
}

test "the nearest hour goes by the port's clock, and half past goes up" {
  expect nearest("Asia/Kolkata", "2027-03-01T10:00:00+05:30") == "01 10:00+05:30"
  expect nearest("Asia/Kolkata", "2027-03-01T10:29:00+05:30") == "01 10:00+05:30"
  expect nearest("Asia/Kolkata", "2027-03-01T10:30:00+05:30") == "01 11:00+05:30"
  expect nearest("America/St_Johns", "2027-03-01T23:46:00-03:30") == "02 00:00-03:30"
}

test "an hour that the clocks jump over isn't one, and one that they repeat counts twice" {
  expect nearest("America/Los_Angeles", "2027-03-14T01:40:00-08:00") == "14 03:00-07:00"
  expect nearest("America/Los_Angeles", "2027-11-07T01:20:00-07:00") == "07 01:00-07:00"
  expect nearest("America/Los_Angeles", "2027-11-07T01:40:00-07:00") == "07 01:00-08:00"
  expect nearest("America/Los_Angeles", "2027-11-07T01:20:00-08:00") == "07 01:00-08:00"
  expect nearest("Pacific/Chatham", "2027-09-26T02:40:00+12:45") == "26 04:00+13:45"
}

test "the nearest hour goes by real time as the clocks change by half an hour" {
  // Lord Howe's clocks jump from 02:00 to 02:30, so 03:00 is 90 minutes after 01:00.
  expect nearest("Australia/Lord_Howe", "2027-10-03T01:44:00+10:30") == "03 01:00+10:30"
  expect nearest("Australia/Lord_Howe", "2027-10-03T01:45:00+10:30") == "03 03:00+11:00"

  // Venezuela's jumped from 02:30 to 03:00, so 02:00 was nearer than 04:00 too.
  expect nearest("America/Caracas", "2016-05-01T03:05:00-04:00") == "01 03:00-04:00"
}
