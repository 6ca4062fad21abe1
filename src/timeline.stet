// A port's bookings and counted boxes as one list, in the order in which they come.
import time { Date }
import ./stock { Counted, Demand, Pool, booked_in, expected_in, gap_on, is_in }
import ./terms { BoxType }

// A booking that falls due, or an expected box that becomes ready.
pub data Entry { depot: Text, box_type: BoxType, day: Date, booked: Int = 0, expected: Int = 0 }

// A day's boxes come before its bookings, since they can cover those.
pub fn timeline(demands: [Demand], counted: [Counted]) -> List<Entry> {
  claim is_in_order(result)
  claim every pool: Pool { booked_among(pool, result) == booked_in(pool, demands) }
  claim every pool: Pool { expected_among(pool, result) == expected_in(pool, counted) }
  claim every pool: Pool {
    every day: Date {
      gap_among(pool, result, day) == gap_on(pool, demands, counted, day)
    }
  }

  due = demands.map(demand => Entry {
    depot: demand.depot,
    box_type: demand.box_type,
    day: demand.due_on,
    booked: demand.boxes,
  })

  ready = counted.map(box => Entry {
    depot: box.depot,
    box_type: box.box_type,
    day: box.ready_on,
    expected: 1,
  })

  var entries = due + ready
  entries.sort_by(entry => (entry.day.day_number(), entry.booked - entry.expected))
  entries
}

// ## The terms that the claims use

pub spec fn Entry.change(self) -> Int { @booked - @expected }

pub spec fn is_in_order(entries: [Entry]) -> Bool {
  every later in 0..entries.size {
    every earlier in 0..later {
      (first, second) = (entries[earlier], entries[later])
      first.day.day_number() < second.day.day_number()
        or first.day.day_number() == second.day.day_number() and first.change() <= second.change()
    }
  }
}

pub spec fn booked_among(pool: Pool, entries: [Entry]) -> Int {
  entries.sum(entry => if is_in(pool, entry.depot, entry.box_type) { entry.booked } else { 0 })
}

pub spec fn expected_among(pool: Pool, entries: [Entry]) -> Int {
  entries.sum(entry => if is_in(pool, entry.depot, entry.box_type) { entry.expected } else { 0 })
}

pub spec fn gap_among(pool: Pool, entries: [Entry], day: Date) -> Int {
  entries.sum(entry => {
    has_come = entry.day.day_number() <= day.day_number()
    if is_in(pool, entry.depot, entry.box_type) and has_come { entry.change() } else { 0 }
  })
}
