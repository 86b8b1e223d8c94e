// A line of a plan, read a word at a time. Every number's range is checked here.
import time
import ./berth { MinuteOfWeek }
import ./plan { Day, Mistake }
import ./port_clock
import ./units { Hours, Knots, Miles, Speed }

pub type Line { number: Int, words: List<Text>, position: Size = 0 }

// Codes become file names, so they have one case and nothing that could mean a folder.
const code_chars = ascii_set_where(c => c is 'A'..='Z' | '0'..='9' | '_')
const word_ends = ascii_set(" \t#")

// Returns the lines that have more than a comment.
pub fn split(text: Str) -> Deque<Line> {
  var lines = Deque<Line>()
  for index, content in text.trim_prefix("\u{feff}").lines() {
    number = index + 1
    words = split_words(content) else fail Mistake { line: number, message: "a quote isn't closed" }
    if not words.is_empty() { lines.push_back(Line { number, words }) }
  }

  lines
}

// Text in quotes is one word. Returns none if a quote isn't closed.
fn split_words(content: Str) -> List<Text>? {
  var words = List<Text>(), rest = content.trim()
  while not rest.is_empty() and not rest.starts_with("#") {
    if rest.strip_prefix("\"") is some(quoted) {
      (word, after) = quoted.cut('"')
      words.push(word)
      rest = (try after).trim()
    } else {
      end = rest.find_in(word_ends) else rest.size
      words.push(rest[..end])
      rest = rest[end..].trim()
    }
  }

  words
}

pub fn Line.mistake(self, message: Str) -> Mistake { Mistake { line: @number, message } }

// Says that the next word isn't what belongs there.
pub fn Line.expected(self, what: Str) -> Mistake {
  found: Text = if @peek() is some(word) { "\"{word}\"" } else { "nothing more" }
  @mistake("expected {what}, but found {found}")
}

pub fn Line.peek(self) -> Str? { try @words.get(@position) }

// Reads the next word only if it's this keyword.
pub fn Line.accept(edit self, keyword: Str) -> Bool {
  matches = @peek() is some(word) and word == keyword
  if matches { @position += 1 }
  matches
}

pub fn Line.keyword(edit self, keyword: Str) {
  if not @accept(keyword) { fail @expected("\"{keyword}\"") }
}

pub fn Line.end(self) {
  if @peek() is not none { fail @expected("the end of the line") }
}

// Reads the next word by `parse`. `what` describes the words that it accepts.
pub fn Line.value<T: Owned>(edit self, what: Str, parse: fn(Str) -> T?) -> T {
  word = @peek() else fail @expected(what)
  value = parse(word) else fail @expected(what)
  @position += 1
  value
}

pub fn Line.code(edit self) -> Text {
  @text("a code of capital letters and digits", word => word.skip(0, code_chars) == word.size)
}

pub fn Line.name(edit self) -> Text {
  @text("a name", word => not word.char_list().any(c => c.is_unsafe_to_print()))
}

fn Line.text(edit self, what: Str, is_allowed: fn(Str) -> Bool) -> Text {
  @value<Text>(what, word => if not word.is_blank() and is_allowed(word) { word } else { none })
}

pub fn Line.voyage(edit self) -> Int {
  @value("a voyage number up to 999999999", word => number_up_to(word, 999_999_999))
}

// Reads "480 nm".
pub fn Line.miles(edit self) -> Miles {
  miles = @value("a distance from 1 to 99999", parse_miles)
  @keyword("nm")
  miles
}

// Reads "18.5 kn".
pub fn Line.speed(edit self) -> Speed {
  speed = @value("a speed from 1 to 99.9", word => Speed.of(try Knots.read(word)))
  @keyword("kn")
  speed
}

pub fn Line.hours(edit self) -> Hours {
  @value("up to 9999 hours, such as 24h or 1h30m", parse_hours)
}

pub fn Line.day(edit self) -> Day {
  @value("a date from 1973-01-01 to 2999-12-31", word => Day.of(try time.Date.parse(word)))
}

// Reads "Mon 08:00".
pub fn Line.minute_of_week(edit self) -> MinuteOfWeek {
  weekday = @value("a weekday from Mon to Sun", word => berth.weekday_names.find(word))
  weekday * port_clock.minutes_per_day + @value("a time from 00:00 to 23:59", parse_minute_of_day)
}

fn number_up_to(digits: Str, largest: Int) -> Int? {
  number = try Int.of(try digits.parse_digits(10))
  if number <= largest { number } else { none }
}

fn parse_miles(word: Str) -> Miles? {
  miles = try Miles.of(try word.parse_digits(10))
  if miles > 0 { miles } else { none }
}

fn parse_hours(word: Str) -> Duration? {
  (digits, some(rest)) = word.cut('h') else return none
  hours = try number_up_to(digits, 9999)
  minutes = if rest.is_empty() { 0 } else { try number_up_to(try rest.strip_suffix("m"), 59) }
  hours * 1h + minutes * 1m
}

fn parse_minute_of_day(word: Str) -> Int? {
  if word.size != "HH:MM".size { return none }
  clock = try time.TimeOfDay.parse(word)
  clock.hour * 60 + clock.minute
}
