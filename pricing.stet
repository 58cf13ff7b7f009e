// How far one item moves a handicap or a target, which depends on the whole team.

import ./fine { Fine, units_above, units_below }
import ./quotamatch { Carried, Share, Step }

// The step, and the totals over all of the destinations, open or not.
pub data Pricing { step: Step, size: u32, total_share: Share, placed: Size } where size > 0

// Step × average share ÷ `share`, which is an item's price in points of handicap.
inline fn Pricing.price(self, share: Share, rounding: Round) -> Fine {
  proved require rounding == :floor or rounding == :ceiling

  Fine.ratio(u64(@step) * u64(@total_share), u64(@size) * u64(share), rounding)
}

// How far an item raises its winner's handicap. Dividing by the share makes an item count for more
// at a small destination, so items that one destination can't take are spread over the others in
// proportion to their shares, and not equally.
//
// A rise is rounded up and a fall down, so a handicap is never below its exact value. Otherwise one
// that should be a whole number could be shown as a point less.
pub fn Pricing.rise(self, share: Share) -> Fine {
  claim result.units() == units_above(@step * @total_share, @size * share)

  @price(share, :ceiling)
}

// How far an item lowers the handicap of every destination that's open.
pub fn Pricing.fall(self, open_share: Share) -> Fine {
  claim result.units() == units_below(@step * @total_share, @size * open_share)

  @price(open_share, :floor)
}

// How far each item that it gives away lowers the handicap of a giver with this share and count.
// Like a fall, that's rounded down. But a handicap that's just what the count gives holds a whole
// rise for each item. Taking those back keeps it so, and then the counts are still all that has to
// be saved.
pub fn Pricing.relief(self, share: Share, placed: Size, handicap: Fine) -> Fine {
  claim result.units()
    == if handicap.units()
        == handicap_by_count(@step, @size, @total_share, @placed, share, placed) {
          units_above(@step * @total_share, @size * share)
        } else {
          units_below(@step * @total_share, @size * share)
        }

  if handicap == @by_count(share, placed).handicap { @rise(share) } else { @price(share, :floor) }
}

// What a destination with this count would have, if the team had always been as it is, and open.
pub fn Pricing.by_count(self, share: Share, placed: Size) -> Carried {
  claim result.handicap.units()
    == handicap_by_count(@step, @size, @total_share, @placed, share, placed)
  claim result.target.units() == target_by_count(@total_share, @placed, share)

  Carried {
    handicap: @rise(share).times(placed).minus(@fall(@total_share).times(@placed)),
    target: @plain_target(share),
  }
}

// Its plain share of all the items that have been placed.
pub fn Pricing.plain_target(self, share: Share) -> Fine {
  per_share(@total_share).times(@placed).times(share)
}

// What a share of 1 is owed of one item. It's rounded up, so that whole targets aren't shown short.
pub fn per_share(duty_share: Share) -> Fine {
  claim result.units() == units_above(1, duty_share)

  Fine.ratio(1, u64(duty_share), :ceiling)
}

// The claims above are written in terms of these definitions, which are never compiled.

// A destination has `placed` of the `total` items, and the team has always been as it is, and open.
pub spec fn handicap_by_count(
  step: Int,
  size: Int,
  total_share: Int,
  total: Int,
  share: Int,
  placed: Int,
) -> Int {
  units_above(step * total_share, size * share) * placed
    - units_below(step * total_share, size * total_share) * total
}

pub spec fn target_by_count(total_share: Int, total: Int, share: Int) -> Int {
  units_above(1, total_share) * total * share
}
