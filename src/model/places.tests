// The model's ports. Their clocks are written out here, so as to share nothing with the program.
// A time is a count of minutes since 1970, in UTC unless it's called local.
import time

pub const hour = 60
pub const day = 24 * hour
pub const week = 7 * day

// `winter` and `summer` are minutes ahead of UTC. The first five keep to whole hours.
pub table Place | zone: Str             | winter: Int | summer: Int {
  tokyo         | "Asia/Tokyo"          | 540         | 540
  oakland       | "America/Los_Angeles" | -480        | -420
  auckland      | "Pacific/Auckland"    | 720         | 780
  pago          | "Pacific/Pago_Pago"   | -660        | -660
  london        | "Europe/London"       | 0           | 60
  mumbai        | "Asia/Kolkata"        | 330         | 330
  st_johns      | "America/St_Johns"    | -210        | -150
  chatham       | "Pacific/Chatham"     | 765         | 825
  lord_howe     | "Australia/Lord_Howe" | 630         | 660
  kiritimati    | "Pacific/Kiritimati"  | 840         | 840
  valparaiso    | "America/Santiago"    | -240        | -180
  apia          | "Pacific/Apia"        | 780         | 840
}

pub fn Place.code(self) -> Text { @name.upper_ascii() }

fn at(text: Str) -> Int {
  (time.parse("{text}:00Z") else panic("not a time")).seconds() / 60
}

// The Mondays on which a network may start. The clocks below are right for 30 weeks from each.
pub const seasons: List<Int> = [
  "2011-12-12", "2027-03-01", "2027-03-22", "2027-08-30", "2027-09-20", "2027-10-18", "2028-02-21",
].map(monday => at("{monday}T00:00"))

type Summer { place: Place, begins: Int, ends: Int }

fn summer(place: Place, begins: Str, ends: Str) -> Summer {
  Summer { place, begins: at(begins), ends: at(ends) }
}

const summers: List<Summer> = [
  summer(:oakland, "2012-03-11T10:00", "2012-11-04T09:00"),
  summer(:oakland, "2027-03-14T10:00", "2027-11-07T09:00"),
  summer(:oakland, "2028-03-12T10:00", "2028-11-05T09:00"),
  summer(:auckland, "2011-09-24T14:00", "2012-03-31T14:00"),
  summer(:auckland, "2026-09-26T14:00", "2027-04-03T14:00"),
  summer(:auckland, "2027-09-25T14:00", "2028-04-01T14:00"),
  summer(:london, "2012-03-25T01:00", "2012-10-28T01:00"),
  summer(:london, "2027-03-28T01:00", "2027-10-31T01:00"),
  summer(:london, "2028-03-26T01:00", "2028-10-29T01:00"),
  summer(:st_johns, "2012-03-11T05:30", "2012-11-04T04:30"),
  summer(:st_johns, "2027-03-14T05:30", "2027-11-07T04:30"),
  summer(:st_johns, "2028-03-12T05:30", "2028-11-05T04:30"),
  summer(:chatham, "2011-09-24T14:00", "2012-03-31T14:00"),
  summer(:chatham, "2026-09-26T14:00", "2027-04-03T14:00"),
  summer(:chatham, "2027-09-25T14:00", "2028-04-01T14:00"),
  summer(:lord_howe, "2011-10-01T15:30", "2012-03-31T15:00"),
  summer(:lord_howe, "2026-10-03T15:30", "2027-04-03T15:00"),
  summer(:lord_howe, "2027-10-02T15:30", "2028-04-01T15:00"),
  summer(:valparaiso, "2011-08-21T04:00", "2012-04-29T03:00"),
  summer(:valparaiso, "2026-09-06T04:00", "2027-04-04T03:00"),
  summer(:valparaiso, "2027-09-05T04:00", "2028-04-02T03:00"),
  summer(:valparaiso, "2028-09-03T04:00", "2029-04-08T03:00"),
  summer(:apia, "2011-09-24T14:00", "2012-03-31T14:00"),
]

const samoa_crosses_date_line: Int = at("2011-12-30T10:00")

// The times at which each place's summers begin and end, in order.
const changes: List<List<Int>> = Place.all.map(place => {
  summers.filter(one => one.place == place).flat_map(one => [one.begins, one.ends])
})

pub fn Place.offset(self, utc: Int) -> Int {
  is_summer = changes[Int(self)].count(change => change <= utc) % 2 == 1
  usual = if is_summer { @summer } else { @winter }
  if self is :apia and utc < samoa_crosses_date_line { usual - day } else { usual }
}

// Returns the first time at which the clock shows `local` or later, by trying all that it could be.
pub fn Place.utc(self, local: Int) -> Int {
  var first = local + day
  for utc in [local - @winter, local - @summer, local - @summer + day, samoa_crosses_date_line]
      + changes[Int(self)] {
    if local - day < utc < first and utc + @offset(utc) >= local { first = utc }
  }

  first
}

pub fn Place.is_on_hour(self, utc: Int) -> Bool { (utc + @offset(utc)) % hour == 0 }

pub fn date_text(local: Int) -> Text { "{time.date(Moment.from_seconds(local * 60))}" }

pub fn clock_text(local: Int) -> Text {
  "{(local % day / hour).zero_pad(2)}:{(local % hour).zero_pad(2)}"
}

// Writes a time as a CSV sheet should.
pub fn Place.shown(self, utc: Int) -> Text {
  offset = @offset(utc)
  sign = if offset < 0 { "-" } else { "+" }
  "{date_text(utc + offset)}T{clock_text(utc + offset)}{sign}{clock_text(offset.abs())}"
}

test "Samoa's Friday never comes" {
  expect Place.apia.shown(Place.apia.utc(at("2011-12-29T23:59"))) == "2011-12-29T23:59-10:00"
  expect Place.apia.shown(Place.apia.utc(at("2011-12-30T08:00"))) == "2011-12-31T00:00+14:00"
}
