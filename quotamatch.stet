// Sends each lead, ticket or record to its best match, while giving the destinations their target
// shares.
//
// Each destination has a handicap, which is subtracted from its scores. It rises while the
// destination gets more than its share and falls while it gets less, so it settles where the
// destination wins just often enough.
//
// This file has `Destination` and `Matcher`, and each of a matcher's jobs has a file of its own.
// They rest on member.stet, which is what's kept for one destination, and on pricing.stet, which is
// how far an item moves it. The laws about several calls are in proved.stet.

pub module

part setup, placing, standings, changes, moves, report, saving
part proofs/counts, proofs/saving, proofs/lead, proofs/targets, proofs/weights

import ./division { Quota, divide, is_too_many }
import ./fine { units_above, units_below }
import ./member { Account, Member, Meters }
import ./pricing { Pricing, handicap_by_count, per_share, target_by_count }
import ./reach

must only panic explicitly

// Shares and the step have 32 bits each, so that a handicap's whole part fits in 128 bits at any
// count.
pub const max_total_share = 0xffff_ffff
pub type Share = Int where 1 <= it <= max_total_share

// How many points of handicap each item adds, for a winner with an average share.
pub type Step = Int where 1 <= it <= 0xffff_ffff

pub data Destination {
  name: Text,
  // Its target, relative to the others. Shares of 3 and 1 mean 75% and 25%.
  share: Share = 1,
  // The most items that it may ever have.
  cap: Size? = none,
  // How many items it has. Set this to carry on from an earlier run.
  placed: Size = 0,
  // A paused destination is treated as left out of every item's scores.
  is_paused: Bool = false,
  // What it has learned, if the counts no longer say that. `Matcher.destinations` fills this in.
  carried: Carried? = none,
}

// Whether its cap allows another item, even if it's paused.
pub fn Destination.has_room(self) -> Bool { is_below_cap(@placed, @cap) }

internal fn is_below_cap(placed: Size, cap: Size?) -> Bool {
  most = cap else return true
  placed < most
}

// These come from private modules. `stet doc` shows their fields only if the aliases are here.

// A whole number, and a fraction in units of 2^-126.
pub type Fine = fine.Fine
pub type Whole = fine.Whole
pub type Fraction = fine.Fraction

pub type OutOfReach = reach.OutOfReach
pub type Problem = reach.Problem

pub type Matcher {
  by_name: Map<Text, Member>,
  step: Step,
  total_share: Share,
  // The total share of those that are on duty, and of those that also have room.
  duty_share: Size,
  open_share: Size,
  meters: Meters = Meters {},
  // How many items the destinations have in all.
  pub readonly placed: Size,
  // The score given up for balance, over all the items that this matcher has placed.
  pub readonly given_up: i128 = 0,
  arrivals: reach.Tally,
} where 1 <= by_name.size <= total_share
  // Hard caps are never exceeded.
  claim every _, member in @by_name {
    if member.cap is some(cap) { member.placed <= cap }
  }

  // Its starting count is some of its items, so the report's room is never negative.
  claim every _, member in @by_name { member.starting_count <= member.placed }

  // A name in an item's scores means the destination that was given with that name.
  claim every name, member in @by_name { member.name == name }

  // The totals agree with the destinations, so no item is lost or counted twice.
  claim @placed == @by_name.values().sum(member => member.placed)
  claim @total_share == @by_name.values().sum(member => member.share)
  claim @duty_share == @by_name.values().sum(member => member.duty_share())
  claim @open_share == @by_name.values().sum(member => member.open_share())

  // The meters' copy of the tally's total is never stale.
  claim @meters.counted == @arrivals.total

  // Two Ints differ by less than 2^64, so this total can't overflow.
  claim 0 <= @given_up <= @placed * (1 << 64)

fn Matcher.pricing(self) -> Pricing {
  Pricing { step: @step, size: u32(@by_name.size), total_share: @total_share, placed: @placed }
}

// The claims in all of this module's files use these definitions, which are never compiled.

pub spec fn Matcher.names(self) -> [Text] { @by_name.keys() }

pub spec fn Matcher.knows(self, name: Str) -> Bool { @by_name.has(name) }

pub spec fn Matcher.count(self, name: Str) -> Int {
  if @by_name.get(name) is some(each) { each.placed } else { 0 }
}

pub spec fn Matcher.has_room_at(self, name: Str) -> Bool {
  member = @by_name.get(name) else return false
  if member.cap is some(cap) { member.placed < cap } else { true }
}

pub spec fn Matcher.is_on_duty(self, name: Str) -> Bool {
  @by_name.get(name) is some(each) and not each.is_paused
}

pub spec fn Matcher.is_open(self, name: Str) -> Bool { @is_on_duty(name) and @has_room_at(name) }

pub spec fn Matcher.adjusted(self, name: Str, score: Int) -> Int {
  score - @account(name).handicap.floor_div(1 << 126)
}

internal spec fn Matcher.account(self, name: Str) -> Account {
  each = @by_name.get(name)
    else return Account { handicap: 0, target: 0, part: 0, items_on_duty: 0 }
  each.account(@meters)
}
