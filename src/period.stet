// The days that the sheets cover. Each port goes by its own calendar.
import ./plan { Day, Plan, Port }

pub data Period { first: Day, last: Day } where first <= last

// The real time from `start` up to, but not including, `end`.
pub data Span { start: Moment, end: Moment }

// Whether the span begins with the first day on this port's calendar, and ends with the last.
pub spec fn Period.is_at(self, port: Port, span: Span) -> Bool {
  is_midnight(port, @first.day_number(), span.start)
    and is_midnight(port, @last.day_number() + 1, span.end)
}

// Whether this is the first moment at which the port's calendar reaches that day.
spec fn is_midnight(port: Port, day: Int, at: Moment) -> Bool {
  port.clock.to_local(at).date.day_number() >= day and every earlier: Moment {
    if earlier < at { port.clock.to_local(earlier).date.day_number() < day }
  }
}

pub fn Period.at(self, port: Port) -> Span {
  claim @is_at(port, result) and every span: Span {
    if @is_at(port, span) { span == result }
  }

  day_after = @last.plus_days(1) else panic("a Day is well inside the calendar")
  Span { start: port.clock.start_of_day(@first), end: port.clock.start_of_day(day_after) }
}

// Returns the moment at which the period has ended in every port.
pub fn Period.end(self, plan: Plan) -> Moment {
  claim every port in plan.ports { @at(port).end <= result }

  plan.ports.map(port => @at(port).end).max() else panic("a plan has ports")
}

pub fn Span.overlaps(self, from: Moment, to: Moment) -> Bool { from < @end and @start <= to }
