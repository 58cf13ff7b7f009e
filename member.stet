// What a matcher keeps for each destination, and how far an item moves it.
//
// An item moves the whole team, but visiting everyone would make placing slow. So whatever they all
// get goes on a meter, and each member keeps only its offset from that meter.

import ./division { Quota }
import ./fine { Fine, units_above, units_below }
import ./quotamatch { Carried, Destination, Share, Step }

pub data Meters {
  // How far the handicap of a destination that was always open would have been lowered.
  fall: Fine = Fine {},
}

pub data Member {
  name: Text,
  share: Share,
  cap: Size?,
  placed: Size,
  // The count that it came with, which uses up room but isn't in the report.
  starting_count: Size,
  handicap_offset: Fine,
}

// The meters have to be at zero.
pub fn Member.new(destination: Destination, start: Carried) -> Member {
  Member {
    name: destination.name,
    share: destination.share,
    cap: destination.cap,
    placed: destination.placed,
    starting_count: destination.placed,
    handicap_offset: start.handicap,
  }
}

pub fn Member.destination(self, carried: Carried?) -> Destination {
  Destination { name: @name, share: @share, cap: @cap, placed: @placed, carried }
}

pub fn Member.has_room(self) -> Bool {
  cap = @cap else return true
  @placed < cap
}

pub fn Member.is_open(self) -> Bool { @has_room() }

pub fn Member.open_share(self) -> Size {
  if @is_open() { @share } else { 0 }
}

pub fn Member.handicap(self, meters: Meters) -> Fine {
  if @is_open() { @handicap_offset.minus(meters.fall) } else { @handicap_offset }
}

pub fn Member.set_handicap(edit self, handicap: Fine, meters: Meters) {
  @handicap_offset = if @is_open() { handicap.plus(meters.fall) } else { handicap }
}

pub fn Member.carried(self, meters: Meters) -> Carried { Carried { handicap: @handicap(meters) } }

// Its place in a report on `counted` items.
pub fn Member.quota(self, counted: Size) -> Quota {
  room = if @cap is some(cap) { min(cap - @starting_count, counted) } else { counted }
  Quota { name: @name, weight: @share, room: Size.of(room) else panic("a count never falls") }
}

// Gives it an item. If that fills its cap, its handicap stands still from then on.
pub fn Member.win(edit self, rise: Fine, meters: Meters) {
  handicap = @handicap(meters).plus(rise)
  @placed += 1
  @set_handicap(handicap, meters)
}

// The step, and the totals over all of the destinations, open or not.
pub data Team { step: Step, size: u32, total_share: Share, placed: Size } where size > 0

// How far an item raises its winner's handicap. Dividing by the share makes an item count for more
// at a small destination, so items that one destination can't take are spread over the others in
// proportion to their shares, and not equally.
//
// A rise is rounded up and a fall down, so a handicap is never below its exact value. Otherwise one
// that should be a whole number could be shown as a point less.
pub fn Team.rise(self, share: Share) -> Fine {
  claim result.units() == units_above(@step * @total_share, @size * share)

  Fine.ratio(u64(@step) * u64(@total_share), u64(@size) * u64(share), :ceiling)
}

// How far an item lowers the handicap of every destination that's open.
pub fn Team.fall(self, open_share: Share) -> Fine {
  claim result.units() == units_below(@step * @total_share, @size * open_share)

  Fine.ratio(u64(@step) * u64(@total_share), u64(@size) * u64(open_share), :floor)
}

// What a destination with this count would have, if the team had always been as it is, and open.
pub fn Team.by_count(self, share: Share, placed: Size) -> Carried {
  Carried { handicap: @rise(share).times(placed).minus(@fall(@total_share).times(@placed)) }
}
