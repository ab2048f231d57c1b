// Prices a break in each slot of a shift, by what the rest of the roster leaves to be done there.

import ../problem { max_number }
import ../shift { Break }
import ../tally { minus }
import ./counts { are_between }
import ./roster { Roster }
import ./template { Template, highest_price }

// Above any cost of a shift's slots, so that a break takes no slot below its minimum if it can help
// it.
const deficit_price: i128 = i128(1) << 90

// The most that one slot of one day can cost, in either direction.
const slot_price: i128 = 2 * max_number * max_number

// Returns the breaks that would cost the least on all their days together, for some workers who
// aren't yet on the roster.
pub fn breaks_for(roster: Roster, template: Template, start: Int, workers: [Int]) -> List<Break> {
  proved require 0 <= start < roster.calendar.slots_per_day
    and template.length <= roster.calendar.slots_per_day
  proved require workers.size == roster.calendar.days and are_between(workers, 0, 2 * max_number)
  claim never panics except [minus]
  claim template.lays_out(result)

  if not template.has_breaks() { return [] }
  template.cheapest_breaks(break_prices(roster, start, template.length, workers))
}

// Returns what it would cost for some workers who aren't yet on the roster to spend each offset of
// a shift on a break, and not at work. It's negative in a lull.
pub fn break_prices(roster: Roster, start: Int, length: Int, workers: [Int]) -> List<i128> {
  proved require 0 <= start < roster.calendar.slots_per_day
    and 0 <= length <= roster.calendar.slots_per_day
  proved require workers.size == roster.calendar.days and are_between(workers, 0, 2 * max_number)
  claim never panics except [minus]
  claim result.size == length and every price in result { -highest_price <= price <= highest_price }

  var prices = List.filled(length, i128(0))
  for day, count in workers {
    invariant every price in prices {
      -day * slot_price <= price <= 2 * deficit_price + day * slot_price
    }

    if count > 0 {
      add_prices(roster, edit prices, roster.calendar.slot_at(day, start), count)
    }
  }

  prices
}

// Adds the prices for one day, on which the shift begins in the slot `begin`.
inline fn add_prices(roster: Roster, edit prices: [i128], begin: Int, workers: Int) {
  proved require 0 <= begin < roster.coverage.size
    and prices.size <= roster.coverage.size
    and 0 <= workers <= 2 * max_number
  proved require every price in prices { -highest_price <= price <= highest_price }
  claim never panics except [minus]
  claim every i in 0..prices.size { is_one_day_on(prices[i], (old prices)[i]) }

  slots = roster.slots()
  for offset in 0..prices.size {
    slot = if begin + offset < slots { begin + offset } else { begin + offset - slots }
    price = prices[offset] + break_price(roster, slot, workers)

    // An offset pays this once, on however many days it's needed for the minimum.
    is_needed = roster.coverage[slot] < roster.minimum[slot] and price < deficit_price / 2
    prices[offset] = if is_needed { price + deficit_price } else { price }
  }
}

// What it would cost for some workers who aren't yet on the roster to spend a slot on a break.
inline fn break_price(roster: Roster, slot: Int, workers: Int) -> i128 {
  claim if workers <= 2 * max_number { -slot_price <= result <= slot_price }

  costs = roster.calendar.problem.costs
  needed = minus(roster.calendar.problem.demand[slot], roster.coverage[slot]).clamp(0, workers)
  i128(needed * costs.shortage - (workers - needed) * costs.surplus)
}

// The claims are written in these terms.

spec fn is_one_day_on(price: Int, before: Int) -> Bool {
  before - slot_price <= price <= max(before + slot_price, 2 * deficit_price)
}
