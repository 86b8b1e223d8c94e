// The days that the sheets cover. Each port goes by its own calendar.
import ./plan { Day, Plan, Port }

pub data Period { first: Day, last: Day } where first <= last

// The real time from `start` up to, but not including, `end`.
pub data Span { start: Moment, end: Moment }

pub fn Period.at(self, port: Port) -> Span {
  day_after = @last.plus_days(1) else panic("a Day is well inside the calendar")
  Span { start: port.clock.start_of_day(@first), end: port.clock.start_of_day(day_after) }
}

// Returns the moment at which the period has ended in every port.
pub fn Period.end(self, plan: Plan) -> Moment {
  plan.ports.map(port => @at(port).end).max() else panic("a plan has ports")
}

pub fn Span.overlaps(self, from: Moment, to: Moment) -> Bool { from < @end and @start <= to }
