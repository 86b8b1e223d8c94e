// Which calls belong on the sheets, as the claims state it.
part of call_sheets

pub spec fn lists(all: [Entry], call: Call) -> Bool {
  any entry in all { entry.call == call }
}

// Whether any of the call's stay is in the period, by its port's calendar.
pub spec fn is_during(plan: Plan, call: Call, period: Period) -> Bool {
  port = plan.ports.get(Int(call.port)) else return false
  any span: Span {
    period.is_at(port, span) and call.arrival < span.end and call.departure >= span.start
  }
}
