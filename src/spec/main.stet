// What the command line asks for, as the claims state it.
part of main

// This and the limits below are apart from the code's, so that one slip can't change both.
spec fn Options.days(self) -> Period { Period { first: @from, last: @to } }

// Whether the plan has this call, on a voyage that begins by --max-days after the period.
spec fn Options.reaches(self, plan: Plan, call: Call) -> Bool {
  any port in plan.ports {
    any span: Span {
      @days().is_at(port, span) and call.is_planned_by(plan, span.end + @max_days * 24h)
    }
  }
}

// Whether these are the plan's calls from --from to --to, and no others, by the schedule's times.
spec fn Options.asks_for_just(self, plan: Plan, dated: Schedule, all: [Entry]) -> Bool {
  has_no_other = every entry in all {
    dated.has(entry.call)
      and entry.call.follows(plan)
      and call_sheets.is_during(plan, entry.call, @days())
  }

  loses_none = every due: Call {
    if @reaches(plan, due) { dated.keeps(due) }
  }

  has_no_other and loses_none and every call: Call {
    if dated.has(call) and call_sheets.is_during(plan, call, @days()) {
      call_sheets.lists(all, call)
    }
  }
}

// The journey leaves this port in the period, and keeps to --max-transfers and --max-days.
spec fn Options.allows(self, plan: Plan, origin: Port, found: Journey) -> Bool {
  limits = Limits { max_transfers: @max_transfers, max_transit: @max_days * 24h }
  plan.ports.get(Int(found.rides[0].load.port)) is some(port)
    and identical(port, origin)
    and any span: Span {
      @days().is_at(origin, span) and connections.is_within(found, span, limits)
    }
}

// These have every direct sailing that leaves this port in the period, and keeps to --max-days.
spec fn Options.misses_no_direct(
  self,
  plan: Plan,
  dated: Schedule,
  origin: Port,
  found: [Journey],
) -> Bool {
  limits = Limits { max_transfers: @max_transfers, max_transit: @max_days * 24h }
  any id: PortId {
    plan.ports.get(Int(id)) is some(port) and identical(port, origin) and any span: Span {
      @days().is_at(origin, span)
        and connections.lists_every_direct(found, dated.itineraries, id, span, limits)
    }
  }
}
