// The expected boxes at a port whose day has passed.
import json { Json }
import time { Date }
import ../stock { Empty, Incoming }
import ../terms { BoxType }
import ../yard { OpenOrder, Yard }

pub data Late { number: Text, depot: Text, box_type: BoxType, ready_on: Date }
pub Late is Json

// Returns them by their day and then their number. A box is listed even if it wouldn't have
// counted, because it's damaged or ordered back.
pub fn late_boxes(yard: Yard, orders: [OpenOrder]) -> List<Late> {
  claim every number: Text {
    result.count(late => late.number == number)
      == yard.incoming.count(box => box.number == number and has_passed(yard, box.ready_on))
        + yard.empties.count(box => box.number == number and has_passed(yard, box.ready_on))
        + orders.count(order => order.box.number == number and has_passed(yard, order.box.ready_on))
  }

  claim every late in result {
    yard.incoming.any(box => late.shows_incoming(box))
      or yard.empties.any(box => late.shows_repair(box))
      or orders.any(order => late.shows_repair(order.box))
  }

  claim every at in 1..result.size {
    result[at - 1].ready_on.day_number() <= result[at].ready_on.day_number()
  }

  arrivals = yard.incoming.filter_map(box => late_arrival(yard, box))
  repairs = yard.empties.filter_map(box => late_repair(yard, box))
  ordered = orders.filter_map(order => late_repair(yard, order.box))
  prove every number: Text {
    arrivals.count(late => late.number == number)
      == yard.incoming.count(box => box.number == number and has_passed(yard, box.ready_on))
  }

  prove every number: Text {
    repairs.count(late => late.number == number)
      == yard.empties.count(box => box.number == number and has_passed(yard, box.ready_on))
  }

  prove every number: Text {
    ordered.count(late => late.number == number)
      == orders.count(order => order.box.number == number and has_passed(yard, order.box.ready_on))
  }

  var listed = arrivals + repairs + ordered
  listed.sort_by(late => (late.ready_on.day_number(), late.number[..]))
  listed
}

fn late_arrival(yard: Yard, box: Incoming) -> Late? {
  if not yard.is_late(box.ready_on) { return none }
  Late { number: box.number, depot: box.depot, box_type: box.box_type, ready_on: box.ready_on }
}

fn late_repair(yard: Yard, box: Empty) -> Late? {
  ready_on = try box.ready_on
  if not yard.is_late(ready_on) { return none }
  Late { number: box.number, depot: box.depot, box_type: box.box_type, ready_on }
}

// ## The terms that the claims use

pub spec fn has_passed(yard: Yard, day: Date?) -> Bool {
  day is some(ready_on) and ready_on.day_number() < yard.today.day_number()
}

pub spec fn Late.shows_incoming(self, box: Incoming) -> Bool {
  @number == box.number
    and @depot == box.depot
    and @box_type == box.box_type
    and @ready_on == box.ready_on
}

pub spec fn Late.shows_repair(self, box: Empty) -> Bool {
  @number == box.number
    and @depot == box.depot
    and @box_type == box.box_type
    and some(@ready_on) == box.ready_on
}
