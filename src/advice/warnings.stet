// The open orders at a port that need another look.
import json { Json }
import ../savings { Horizon, cents_saved }
import ../stock { Pool, Stock, sound_in }
import ../terms { Usd }
import ../yard { OpenOrder, Yard, must_keep }

pub type Concern = needed_for_bookings | loses_money | over_quota | from_an_earlier_month

pub data Warning {
  return_id: Int,
  number: Text,
  depot: Text,
  concern: Concern,
  saving: Usd?,  // Only :loses_money has one.
}

pub Warning is Json

// The order's depot or its port has too few sound empties of its type for their bookings.
pub spec fn is_needed(yard: Yard, order: OpenOrder) -> Bool {
  here = Pool { depot: order.box.depot, box_type: order.box.box_type }
  in_port = Pool { depot: none, box_type: order.box.box_type }
  sound_in(here, yard.empties) < must_keep(yard, here)
    or sound_in(in_port, yard.empties) < must_keep(yard, in_port)
}

pub spec fn is_a_loss(yard: Yard, order: OpenOrder, horizon: Horizon) -> Bool {
  cents_saved(yard, order.box, horizon) is some(cents) and cents < 0
}

// This month's quota has room for all of the lessor's open orders, beside the boxes that it has
// accepted.
pub spec fn fits_quota(yard: Yard, order: OpenOrder) -> Bool {
  yard.quotas.get(order.box.lessor) is some(quota) and quota.accepted + quota.ordered <= quota.boxes
}

// An order was allowed when it was made, but bookings, damage, the fee, the quota and the month can
// change while it's open.
pub fn warnings(yard: Yard, orders: [OpenOrder], horizon: Horizon) -> List<Warning> {
  // The manager is told of each open order that a booking needs, and only of those.
  claim every id: Int {
    result.any(warning => warning.return_id == id and warning.concern is :needed_for_bookings)
      == orders.any(order => order.id == id and is_needed(yard, order))
  }

  // No box goes back at a loss without a word to the manager, whatever else is true of its order.
  claim every order in orders {
    if is_a_loss(yard, order, horizon) { result.any(warning => warning.return_id == order.id) }
  }

  // An order that the quota may turn away never looks as if it were fine, or merely old.
  claim every order in orders {
    if not fits_quota(yard, order) {
      result.any(
        warning => warning.return_id == order.id and warning.concern is not :from_an_earlier_month
      )
    }
  }

  claim every id: Int {
    result.any(warning => warning.return_id == id and warning.concern is :loses_money)
      == orders.any(
        order => order.id == id and is_a_loss(yard, order, horizon) and not is_needed(yard, order)
      )
  }

  claim every id: Int {
    result.any(warning => warning.return_id == id and warning.concern is :over_quota) == orders.any(
      order => order.id == id
        and not fits_quota(yard, order)
        and not is_needed(yard, order)
        and not is_a_loss(yard, order, horizon)
    )
  }

  claim every warning in result {
    (warning.saving is not none) == (warning.concern is :loses_money)
  }

  claim every warning in result {
    if warning.saving is some(saving) {
      any order in orders {
        order.id == warning.return_id
          and cents_saved(yard, order.box, horizon) is some(cents)
          and saving.units == cents
      }
    }
  }

  claim every id: Int {
    result.count(warning => warning.return_id == id) <= orders.count(order => order.id == id)
  }

  stock = yard.stock()
  orders.filter_map(order => warning_for(order, yard, stock, horizon))
}

// Returns the first warning that fits.
fn warning_for(order: OpenOrder, yard: Yard, stock: Stock, horizon: Horizon) -> Warning? {
  if stock.is_short_of(order.box.pool()) { return warn(order, :needed_for_bookings) }

  // With no quota, there's no fee to weigh the order by, and no place for it.
  quota = yard.quotas.get(order.box.lessor) else return warn(order, :over_quota)
  saving = savings.saving(order.box, quota, horizon)
  if saving < 0 { return warn(order, :loses_money, saving) }
  if quota.room() < 0 { return warn(order, :over_quota) }

  is_old = order.ordered_on.year_month() < yard.today.year_month()
  if is_old { warn(order, :from_an_earlier_month) } else { none }
}

fn warn(order: OpenOrder, concern: Concern, saving: Usd? = none) -> Warning {
  Warning { return_id: order.id, number: order.box.number, depot: order.box.depot, concern, saving }
}
