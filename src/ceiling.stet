// Works out an amount that no allowed list of returns can save more than. A list that saves that
// much is then known to be the best, however it was found.
//
// Put any price on each place in a quota and on each spare box, and have a box that goes back pay
// for those that it uses. An allowed list can't use more of them than there are. So it saves at
// most the price of them all, plus what every box that's free to go would have left after paying.
// Any prices give a true ceiling, and well chosen ones give the lowest.
import time { Date }
import ./savings { Horizon, cents_saved, saved_by }
import ./stock { Counted, Empty, Pool, Stock, is_in, sound_in }
import ./yard {
  Yard, can_fill, counted_in, in_hand_on, has_served_minimum, is_allowed, is_held, is_short_with,
  must_keep, no_booking_loses_a_box, no_empty_counts_twice, no_lessor_gets_too_many,
  returns_end_no_shortage, only_spare_boxes_go,
}

// Something that returns use up: a lessor's quota, a pool's spare boxes, or those that it would
// have in hand at the end of a day, which include its repairs by then.
pub type Limit = quota(Text) | spare(Pool) | in_hand(Pool, Date)

// In cents for each unit. A limit that isn't listed costs nothing.
pub type Prices = Map<Limit, Size>

// Returns the ceiling, in cents.
pub fn most_saved(yard: Yard, horizon: Horizon, prices: Prices) -> Int {
  claim every chosen: Set<Text> {
    if is_allowed(yard, chosen) { saved_by(yard, chosen, horizon) <= result }
  }

  stock = yard.stock()
  counted = yard.counted(yard.empties)
  priced = prices.entry_list().filter(price => price.value > 0)
  worth = priced.sum(price => price.value * units_left(yard, stock, counted, price.key))
  daily = priced.filter(price => price.key is :in_hand(_, _))
  left_over = yard.empties.sum(box => left_after_paying(yard, stock, box, horizon, prices, daily))
  prove is_stock_of(stock, yard)
  prove daily == daily_prices(prices)
  prove worth == worth_of_limits(yard, prices)
  prove every chosen: Set<Text> {
    if is_allowed(yard, chosen) { saved_by(yard, chosen, horizon) <= worth + left_over }
  } by {
    no_list_saves_more(yard, chosen, horizon, prices)
  }

  worth + left_over
}

fn units_left(yard: Yard, stock: Stock, counted: [Counted], limit: Limit) -> Int {
  claim if is_stock_of(stock, yard) and counted == counted_in(yard) {
    result == capacity(yard, limit)
  }

  match limit {
    :quota(lessor) => max((yard.quotas.get(lessor) else return 0).room(), 0)
    :spare(pool) => stock.level(pool).spare()
    :in_hand(pool, day) => max(stock.level(pool).sound - pool.gap(yard.demands, counted, day), 0)
  }
}

fn left_after_paying(
  yard: Yard,
  stock: Stock,
  box: Empty,
  horizon: Horizon,
  prices: Prices,
  daily: [MapEntry<Limit, Size>],
) -> Int {
  claim if is_stock_of(stock, yard) and daily == daily_prices(prices) {
    result == surplus(yard, box, horizon, prices)
  }

  quota = yard.quotas.get(box.lessor) else return 0
  if box.hire.minimum_days_left(yard.today) > 0 or yard.must_stay(box, stock) { return 0 }
  max(savings.saving(box, quota, horizon).units - paid_by(yard, box, prices, daily), 0)
}

// `daily` has the prices of boxes in hand, which can't be looked up by the box.
fn paid_by(yard: Yard, box: Empty, prices: Prices, daily: [MapEntry<Limit, Size>]) -> Int {
  claim if daily == daily_prices(prices) { result == toll(yard, box, prices) }

  pool = box.pool()
  var paid: Int = prices.get(:quota(box.lessor)) else 0
  if box.repair_cost is none {
    paid += (prices.get(:spare(pool)) else 0) + (prices.get(:spare(pool.in_whole_port())) else 0)
  }

  proof toll_by_kind_of_limit(yard, box, prices)
  paid + daily.sum(price => if is_in_hand(yard, box, price.key) { price.value } else { 0 })
}

fn is_in_hand(yard: Yard, box: Empty, limit: Limit) -> Bool {
  claim result == (limit is :in_hand(_, _) and draws_on(yard, box, limit))

  limit is :in_hand(pool, day) and pool.has(box.depot, box.box_type) and yard.is_sound_by(box, day)
}

// ## Why it's a ceiling

spec fn is_stock_of(stock: Stock, yard: Yard) -> Bool {
  every pool: Pool {
    stock.level(pool).sound == sound_in(pool, yard.empties)
      and stock.level(pool).needed == must_keep(yard, pool)
  }
}

spec fn daily_prices(prices: Prices) -> [MapEntry<Limit, Size>] {
  prices.entry_list().filter(price => price.value > 0).filter(price => price.key is :in_hand(_, _))
}

spec fn draws_on(yard: Yard, box: Empty, limit: Limit) -> Bool {
  match limit {
    :quota(lessor) => box.lessor == lessor
    :spare(pool) => is_in(pool, box.depot, box.box_type) and box.repair_cost is none
    :in_hand(pool, day) => can_fill(yard, box, pool, day)
  }
}

spec fn excess(yard: Yard, pool: Pool) -> Int {
  sound_in(pool, yard.empties) - must_keep(yard, pool)
}

spec fn capacity(yard: Yard, limit: Limit) -> Int {
  match limit {
    :quota(lessor) => {
      quota = yard.quotas.get(lessor) else return 0
      max(quota.boxes - quota.accepted - quota.ordered, 0)
    }
    :spare(pool) => max(excess(yard, pool), 0)
    :in_hand(pool, day) => max(in_hand_on(yard, yard.empties, pool, day), 0)
  }
}

spec fn worth_of_limits(yard: Yard, prices: Prices) -> Int {
  prices.entry_list().sum(price => price.value * capacity(yard, price.key))
}

spec fn toll(yard: Yard, box: Empty, prices: Prices) -> Int {
  prices.entry_list().sum(price => if draws_on(yard, box, price.key) { price.value } else { 0 })
}

spec fn is_free(yard: Yard, box: Empty) -> Bool {
  has_served_minimum(yard, box)
    and yard.quotas.has(box.lessor)
    and not is_held(yard, yard.empties, box)
    and excess(yard, Pool { depot: box.depot, box_type: box.box_type }) >= 0
    and excess(yard, Pool { depot: none, box_type: box.box_type }) >= 0
}

spec fn surplus(yard: Yard, box: Empty, horizon: Horizon, prices: Prices) -> Int {
  if is_free(yard, box) and cents_saved(yard, box, horizon) is some(cents) {
    max(cents - toll(yard, box, prices), 0)
  } else {
    0
  }
}

spec fn used_by(yard: Yard, chosen: Set<Text>, limit: Limit) -> Int {
  yard.empties.count(box => chosen.has(box.number) and draws_on(yard, box, limit))
}

spec fn tolls_of(yard: Yard, chosen: Set<Text>, prices: Prices) -> Int {
  yard.empties.sum(box => if chosen.has(box.number) { toll(yard, box, prices) } else { 0 })
}

proof fn price_is_listed_once(prices: Prices, limit: Limit) {
  claim prices.entry_list().sum(price => if price.key == limit { price.value } else { 0 })
    == (prices.get(limit) else 0)
}

proof fn toll_by_kind_of_limit(yard: Yard, box: Empty, prices: Prices) {
  spec here = Limit.spare(Pool { depot: box.depot, box_type: box.box_type })
  spec in_port = Limit.spare(Pool { depot: none, box_type: box.box_type })
  spec for_spare = (prices.get(here) else 0) + (prices.get(in_port) else 0)
  spec for_quota = prices.get(:quota(box.lessor)) else 0
  spec for_days = prices.entry_list()
    .sum(price => if price.key is :in_hand(_, _) and draws_on(yard, box, price.key) {
      price.value
    } else {
      0
    })

  claim toll(yard, box, prices)
    == for_quota + for_days + if box.repair_cost is none { for_spare } else { 0 }

  price_is_listed_once(prices, :quota(box.lessor))
  price_is_listed_once(prices, here)
  price_is_listed_once(prices, in_port)
}

proof fn no_limit_is_overdrawn(yard: Yard, chosen: Set<Text>, limit: Limit) {
  require is_allowed(yard, chosen)
  claim used_by(yard, chosen, limit) <= capacity(yard, limit)

  match limit {
    :quota(lessor) => no_lessor_gets_too_many(yard, chosen, lessor)
    :spare(pool) => only_spare_boxes_go(yard, chosen, pool)
    :in_hand(pool, day) => {
      no_booking_loses_a_box(yard, chosen, pool, day)
      no_empty_counts_twice(yard, yard.empties, pool, day)
      no_empty_counts_twice(yard, yard.empties.filter(box => not chosen.has(box.number)), pool, day)
    }
  }
}

proof fn tolls_fit_worth(yard: Yard, chosen: Set<Text>, prices: Prices) {
  require is_allowed(yard, chosen)
  claim tolls_of(yard, chosen, prices) <= worth_of_limits(yard, prices)

  spec entries = prices.entry_list()
  sum_by_rows_or_columns(
    yard.empties,
    entries,
    (box, price) => if chosen.has(box.number) and draws_on(yard, box, price.key) {
      price.value
    } else {
      0
    },
    box => if chosen.has(box.number) { toll(yard, box, prices) } else { 0 },
    price => price.value * used_by(yard, chosen, price.key),
  )
  prove every price in entries {
    price.value * used_by(yard, chosen, price.key) <= price.value * capacity(yard, price.key)
  } by {
    no_limit_is_overdrawn(yard, chosen, price.key)
  }
}

proof fn no_list_saves_more(yard: Yard, chosen: Set<Text>, horizon: Horizon, prices: Prices) {
  require is_allowed(yard, chosen)
  claim saved_by(yard, chosen, horizon)
    <= worth_of_limits(yard, prices) + yard.empties.sum(box => surplus(yard, box, horizon, prices))

  tolls_fit_worth(yard, chosen, prices)
  spec staying = yard.empties.filter(box => not chosen.has(box.number))
  prove every pool: Pool {
    if is_short_with(yard, yard.empties, pool) { is_short_with(yard, staying, pool) }
  } by {
    returns_end_no_shortage(yard, chosen, pool)
  }

  prove every box in yard.empties {
    if chosen.has(box.number) { is_free(yard, box) }
  }

  // Each box's saving is at most what it pays, plus what it has left.
  prove saved_by(yard, chosen, horizon)
    <= tolls_of(yard, chosen, prices) + yard.empties.sum(box => surplus(yard, box, horizon, prices))
}
