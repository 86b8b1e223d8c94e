fn words_of(text: Str) -> List<List<Text>> { split(text).map(line => line.words) }

test "words are split at blanks, but not inside quotes, and comments are dropped" {
  expect words_of("\u{feff}# Ports\r\n\r\n  port\tA \"Pier #4, São Paulo\" b# c\n")
    == [["port", "A", "Pier #4, São Paulo", "b"]]
  expect words_of("\nship \"Open") fails Mistake { line: some(2), .. }
}

test "hours have optional minutes" {
  expect parse_hours("0h") == 0s and parse_hours("36h30m") == 36h + 30m
  expect parse_hours(each("36", "h", "-1h", "1h60m", "1h30", "1.5h", "10000h")) is none
}

test "a time of day has hours and minutes" {
  expect parse_minute_of_day("23:59") == 1439
  expect parse_minute_of_day(each("24:00", "8:00", "08:00:30", "08.00")) is none
}

test "a distance is a positive whole number" {
  expect parse_miles("99999") == 99_999
  expect parse_miles(each("0", "-5", "1.5", "100000", "99999999999999999999")) is none
}

test "a speed has at most one decimal place, and a unit" {
  var good = copy split("18.5 kn")[0]
  expect good.speed() == 18.5
  var bad = copy split(each("0 kn", "100 kn", "18.55 kn", "-3 kn", "18", "18 mph"))[0]
  expect bad.speed() fails Mistake { line: some(1), .. }
}

test "a code can't name another folder, or differ from another only by case" {
  var line = copy split(each("..", "A/B", "abc", "\"\""))[0]
  expect line.code() fails Mistake { line: some(1), .. }
}
