// Lemmas that only serve other proofs.
part of stock

// ## Why `needed` covers the days between bookings too

pub proof fn no_gap_is_wider(pool: Pool, demands: [Demand], counted: [Counted], day: Date) {
  claim gap_on(pool, demands, counted, day) <= needed_in(pool, demands, counted)

  // Nothing more has fallen due since the last due day, and more boxes may be ready.
  if last_due(demands, day) is some(last) {
    prove due_by(pool, demands, day) == due_by(pool, demands, last.due_on)
    prove ready_by(pool, counted, day) >= ready_by(pool, counted, last.due_on)
  }
}

// It's `max_by` for a proof, whose lists have no limit on their size.
spec fn last_due(demands: [Demand], day: Date) -> Demand? {
  claim if result is some(found) {
    demands.has(found) and found.due_on.day_number() <= day.day_number()
  }

  claim every demand in demands {
    if demand.due_on.day_number() <= day.day_number() {
      result is some(found) and demand.due_on.day_number() <= found.due_on.day_number()
    }
  }

  last = try demands.last()
  others = last_due(demands[..demands.size - 1], day)
  is_later =
    others is none or others is some(other) and other.due_on.day_number() < last.due_on.day_number()
  if is_later and last.due_on.day_number() <= day.day_number() { last } else { others }
}

// ## Why one pass through the timeline finds it

proof fn gaps_around(pool: Pool, entries: [Entry], at: Int) {
  require is_in_order(entries), 0 <= at < entries.size

  spec entry = entries[at]
  spec done = entries[..at + 1]
  spec running = booked_among(pool, done) - expected_among(pool, done)

  // The earlier days are complete, and the later ones haven't begun.
  claim every day: Date {
    if day.day_number() < entry.day.day_number() {
      gap_among(pool, entries, day) == gap_among(pool, entries[..at], day)
    } else {
      gap_among(pool, done, day) == running
    }
  }

  // After a booking, the rest of its day can only widen the gap.
  claim if entry.change() > 0 { gap_among(pool, entries, entry.day) >= running }
}
