// What a matcher keeps for each destination, and how far an item moves it.
//
// An item moves the whole team, but visiting everyone would make placing slow. So whatever they all
// get goes on a meter, and each member keeps only its offset from that meter.

import ./division { Quota, Weight }
import ./fine { Fine, units_above, units_below }
import ./quotamatch { Carried, Destination, Share, Step }

pub data Meters {
  // How far the handicap of a destination that was always open would have been lowered.
  fall: Fine = Fine {},
  // What a share of 1 that was always on duty would be owed, of the items that were placed.
  placed_per_share: Fine = Fine {},
  // The same, of the items that the report counts.
  counted_per_share: Fine = Fine {},
  counted: Size = 0,
}

pub type CountOffset = Int where -(1 << 56) <= it <= 1 << 56

pub data Member {
  name: Text,
  share: Share,
  cap: Size?,
  placed: Size,
  is_paused: Bool,
  // The count that it came with, which uses up room but isn't in the report.
  starting_count: Size,
  handicap_offset: Fine = Fine {},
  target_offset: Fine = Fine {},
  part_offset: Fine = Fine {},
  on_duty_offset: CountOffset = 0,
}

// It has no part in the items that the meters have already counted.
pub fn Member.new(destination: Destination, start: Carried, meters: Meters) -> Member {
  var member = Member {
    name: destination.name,
    share: destination.share,
    cap: destination.cap,
    placed: destination.placed,
    is_paused: destination.is_paused,
    starting_count: destination.placed,
  }

  member.set_offsets(start, part: Fine {}, items_on_duty: 0, meters)
  member
}

pub fn Member.destination(self, carried: Carried?) -> Destination {
  Destination {
    name: @name,
    share: @share,
    cap: @cap,
    placed: @placed,
    is_paused: @is_paused,
    carried,
  }
}

pub fn Member.has_room(self) -> Bool {
  cap = @cap else return true
  @placed < cap
}

pub fn Member.is_open(self) -> Bool { not @is_paused and @has_room() }

pub fn Member.duty_share(self) -> Size {
  if @is_paused { 0 } else { @share }
}

pub fn Member.open_share(self) -> Size {
  if @is_open() { @share } else { 0 }
}

pub fn Member.handicap(self, meters: Meters) -> Fine {
  if @is_open() { @handicap_offset.minus(meters.fall) } else { @handicap_offset }
}

pub fn Member.set_handicap(edit self, handicap: Fine, meters: Meters) {
  @handicap_offset = if @is_open() { handicap.plus(meters.fall) } else { handicap }
}

// What it's owed of the items that were placed.
pub fn Member.target(self, meters: Meters) -> Fine {
  @target_offset.plus(meters.placed_per_share.times(@duty_share()))
}

// What it's owed of the items that the report counts, before caps.
fn Member.part(self, meters: Meters) -> Fine {
  @part_offset.plus(meters.counted_per_share.times(@duty_share()))
}

// How many of those arrived while it was on duty.
fn Member.items_on_duty(self, meters: Meters) -> Size {
  Size.of(@on_duty_offset + if @is_paused { 0 } else { meters.counted })
    else panic("it was on duty for some of the items")
}

pub fn Member.carried(self, meters: Meters) -> Carried {
  Carried { handicap: @handicap(meters), target: @target(meters) }
}

// On its new terms, it has just what it had on the old ones.
pub fn Member.carry_on_from(edit self, was: Member, meters: Meters) {
  @set_offsets(was.carried(meters), was.part(meters), was.items_on_duty(meters), meters)
}

fn Member.set_offsets(
  edit self,
  carried: Carried,
  part: Fine,
  items_on_duty: Size,
  meters: Meters,
) {
  @set_handicap(carried.handicap, meters)
  @target_offset = carried.target.minus(meters.placed_per_share.times(@duty_share()))
  @part_offset = part.minus(meters.counted_per_share.times(@duty_share()))
  @on_duty_offset = items_on_duty - if @is_paused { 0 } else { meters.counted }
}

// Its part in units of 2^-70, so that all the parts together fit in 128 bits.
pub fn Member.weight(self, meters: Meters) -> Weight {
  part = @part(meters)
  items = Size.of(part.whole) else panic("a part is some of the items")
  i128(items) * (1 << 70) + part.fraction / (1 << 56)
}

pub fn Member.quota(self, weight: Weight, meters: Meters) -> Quota {
  var room = @items_on_duty(meters)
  if @cap is some(cap) {
    room = min(room, Size.of(cap - @starting_count) else panic("a count never falls"))
  }

  if weight == 0 and room > 0 { panic("whoever was on duty for an item has a part of it") }
  Quota { name: @name, weight, room }
}

// Gives it an item. If that fills its cap, its handicap stands still from then on.
pub fn Member.win(edit self, rise: Fine, meters: Meters) {
  handicap = @handicap(meters).plus(rise)
  @placed += 1
  @set_handicap(handicap, meters)
}

// What a share of 1 is owed of one item. It's rounded up, so that whole targets aren't shown short.
pub fn per_share(duty_share: Share) -> Fine { Fine.ratio(1, u64(duty_share), :ceiling) }

// The step, and the totals over all of the destinations, open or not.
pub data Team { step: Step, size: u32, total_share: Share, placed: Size } where size > 0

// How far an item raises its winner's handicap. Dividing by the share makes an item count for more
// at a small destination, so items that one destination can't take are spread over the others in
// proportion to their shares, and not equally.
//
// A rise is rounded up and a fall down, so a handicap is never below its exact value. Otherwise one
// that should be a whole number could be shown as a point less.
pub fn Team.rise(self, share: Share) -> Fine {
  claim result.units() == units_above(@step * @total_share, @size * share)

  Fine.ratio(u64(@step) * u64(@total_share), u64(@size) * u64(share), :ceiling)
}

// How far an item lowers the handicap of every destination that's open.
pub fn Team.fall(self, open_share: Share) -> Fine {
  claim result.units() == units_below(@step * @total_share, @size * open_share)

  Fine.ratio(u64(@step) * u64(@total_share), u64(@size) * u64(open_share), :floor)
}

// What a destination with this count would have, if the team had always been as it is, and open.
pub fn Team.by_count(self, share: Share, placed: Size) -> Carried {
  Carried {
    handicap: @rise(share).times(placed).minus(@fall(@total_share).times(@placed)),
    target: @plain_target(share),
  }
}

// Its plain share of all the items that have been placed.
pub fn Team.plain_target(self, share: Share) -> Fine {
  per_share(@total_share).times(@placed).times(share)
}
