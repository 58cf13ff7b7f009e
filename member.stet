// What a matcher keeps for each destination.
//
// An item moves the whole team, but visiting everyone would make placing slow. So whatever they all
// get goes on a meter, and each member keeps only its offset from that meter.

import ./division { Quota }
import ./fine { Fine }
import ./quotamatch { Carried, Destination, Share, is_below_cap }

pub data Meters {
  // How far the handicap of a destination that was always open would have been lowered.
  fall: Fine = Fine {},
  // What a share of 1 that was always on duty would be owed, of the items that were placed.
  placed_per_share: Fine = Fine {},
  // The same, of the items that the report counts.
  counted_per_share: Fine = Fine {},
  // How many of those there are, which is the meter for a member's items on duty. It's a copy of
  // the tally's total, so that a member can be read from the meters alone.
  counted: Size = 0,
}

pub type CountOffset = Int where -(1 << 56) <= it <= 1 << 56

// A matcher's own record of a destination. Callers see it as a `Destination` or a `Standing`.
pub data Member {
  name: Text,
  share: Share,
  cap: Size?,
  placed: Size,
  is_paused: Bool,
  // How many of its items were placed before this matcher was made. They use up room, but aren't in
  // the report.
  starting_count: Size,
  // An offset is from its meter while that applies to the member, and otherwise from zero.
  handicap_offset: Fine = Fine {},
  target_offset: Fine = Fine {},
  part_offset: Fine = Fine {},
  on_duty_offset: CountOffset = 0,
}

// It has no part in the items that the meters have already counted.
pub fn Member.new(destination: Destination, start: Carried, meters: Meters) -> Member {
  claim result.is_from(destination) and result.starting_count == destination.placed
  claim result.account(meters).is_from(start)

  var member = Member {
    name: destination.name,
    share: destination.share,
    cap: destination.cap,
    placed: destination.placed,
    is_paused: destination.is_paused,
    starting_count: destination.placed,
  }

  member.set_offsets(start, part: Fine {}, items_on_duty: 0, meters)
  member
}

pub fn Member.destination(self, carried: Carried?) -> Destination {
  Destination {
    name: @name,
    share: @share,
    cap: @cap,
    placed: @placed,
    is_paused: @is_paused,
    carried,
  }
}

pub fn Member.has_room(self) -> Bool { is_below_cap(@placed, @cap) }

pub fn Member.is_open(self) -> Bool { not @is_paused and @has_room() }

pub fn Member.duty_share(self) -> Size {
  claim result == 0 or result == @share, (result == 0) == @is_paused

  if @is_paused { 0 } else { @share }
}

pub fn Member.open_share(self) -> Size {
  claim result == 0 or result == @share
  claim (result == 0) == (@is_paused or (@cap is some(cap) and @placed >= cap))

  if @is_open() { @share } else { 0 }
}

pub fn Member.handicap(self, meters: Meters) -> Fine {
  claim result.units() == @account(meters).handicap

  if @is_open() { @handicap_offset.minus(meters.fall) } else { @handicap_offset }
}

pub fn Member.set_handicap(edit self, handicap: Fine, meters: Meters) {
  @handicap_offset = if @is_open() { handicap.plus(meters.fall) } else { handicap }
}

// What it's owed of the items that were placed.
pub fn Member.target(self, meters: Meters) -> Fine {
  claim result.units() == @account(meters).target

  @target_offset.plus(meters.placed_per_share.times(@duty_share()))
}

// What it's owed of the items that the report counts, before caps.
pub fn Member.part(self, meters: Meters) -> Fine {
  claim result.units() == @account(meters).part

  @part_offset.plus(meters.counted_per_share.times(@duty_share()))
}

// How many of those arrived while it was on duty.
fn Member.items_on_duty(self, meters: Meters) -> Size {
  Size.of(@on_duty_offset + if @is_paused { 0 } else { meters.counted })
    else panic("it was on duty for some of the items")
}

pub fn Member.carried(self, meters: Meters) -> Carried {
  Carried { handicap: @handicap(meters), target: @target(meters) }
}

// On its new terms, it has just what it had on the old ones.
pub fn Member.carry_on_from(edit self, was: Member, meters: Meters) {
  claim @account(meters) == was.account(meters) and @has_terms_of(old self)
  claim @placed == old @placed and @starting_count == old @starting_count

  @set_offsets(was.carried(meters), was.part(meters), was.items_on_duty(meters), meters)
}

fn Member.set_offsets(
  edit self,
  carried: Carried,
  part: Fine,
  items_on_duty: Size,
  meters: Meters,
) {
  @set_handicap(carried.handicap, meters)
  @target_offset = carried.target.minus(meters.placed_per_share.times(@duty_share()))
  @part_offset = part.minus(meters.counted_per_share.times(@duty_share()))
  @on_duty_offset = items_on_duty - if @is_paused { 0 } else { meters.counted }
}

pub fn Member.quota(self, weight: Fine, meters: Meters) -> Quota {
  claim result.name == @name and result.weight == weight and result.room == @room(meters)

  var room = @items_on_duty(meters)
  if @cap is some(cap) {
    room = min(room, Size.of(cap - @starting_count) else panic("it has its starting count"))
  }

  if weight < Fine {} { panic("a part is some of the items") }
  if weight == Fine {} and room > 0 { panic("whoever was on duty for an item has a part of it") }
  Quota { name: @name, weight, room }
}

// Gives it an item. If that fills its cap, its handicap stands still from then on.
pub fn Member.win(edit self, rise: Fine, meters: Meters) {
  claim self == Member { ..old self, placed: @placed, handicap_offset: @handicap_offset }
    and @placed == old @placed + 1
  claim @account(meters).handicap == (old self).account(meters).handicap + rise.units()

  handicap = @handicap(meters).plus(rise)
  @placed += 1
  @set_handicap(handicap, meters)
}

// What a move makes of it. It has these counts and this handicap, and all else that it had.
pub fn Member.recounted(
  self,
  placed: Size,
  starting_count: Size,
  handicap: Fine,
  meters: Meters,
) -> Member {
  claim result.has_terms_of(self) and result.placed == placed
  claim result.starting_count == starting_count
  claim result.account(meters) == Account { ..@account(meters), handicap: handicap.units() }

  var member = Member { ..self, placed, starting_count }
  member.set_handicap(handicap, meters)
  member
}

// The claims above are written in terms of these definitions, which are never compiled.

// All that a destination has earned but its count. The first three are in units of 2^-126.
pub spec data Account { handicap: Int, target: Int, part: Int, items_on_duty: Int }

pub spec fn Member.account(self, meters: Meters) -> Account {
  is_open = not @is_paused and (if @cap is some(cap) { @placed < cap } else { true })
  share: Int = if @is_paused { 0 } else { @share }
  Account {
    handicap: @handicap_offset.units() - if is_open { meters.fall.units() } else { 0 },
    target: @target_offset.units() + meters.placed_per_share.units() * share,
    part: @part_offset.units() + meters.counted_per_share.units() * share,
    items_on_duty: @on_duty_offset + if @is_paused { 0 } else { meters.counted },
  }
}

// Whether it has this handicap and target, and no part yet in the report.
pub spec fn Account.is_from(self, start: Carried) -> Bool {
  @handicap == start.handicap.units()
    and @target == start.target.units()
    and @part == 0
    and @items_on_duty == 0
}

pub spec fn Account.raised(self, units: Int) -> Account {
  Account { ..self, handicap: @handicap + units }
}

pub spec fn Member.is_from(self, destination: Destination) -> Bool {
  @name == destination.name
    and @share == destination.share
    and @cap == destination.cap
    and @placed == destination.placed
    and @is_paused == destination.is_paused
}

pub spec fn Member.has_terms_of(self, other: Member) -> Bool {
  @name == other.name
    and @share == other.share
    and @cap == other.cap
    and @is_paused == other.is_paused
}

// The most items that the report may say that it should get.
pub spec fn Member.room(self, meters: Meters) -> Int {
  items = @account(meters).items_on_duty
  if @cap is some(cap) { min(items, cap - @starting_count) } else { items }
}
