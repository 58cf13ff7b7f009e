// Checks the destinations that a caller gives, and makes a matcher from them.
part of quotamatch

// A count is a Size, so starting at half of its range leaves more room than any run could use up.
const max_starting_count = 1 << 55

pub type SetupError =
  | no_destinations
  | duplicate_name(Text)
  | over_cap(Text)
  | shares_too_large
  | counts_too_large

SetupError is Shown {
  fn text(self) -> Text {
    match self {
      :no_destinations => "there has to be at least one destination"
      :duplicate_name(name) => "two destinations are named {name}"
      :over_cap(name) => "{name} already has more items than its cap"
      :shares_too_large => "the shares add up to more than {max_total_share}"
      :counts_too_large => "the destinations already have more than {max_starting_count} items"
    }
  }
}

// A step of about a hundredth of the range of the scores suits most uses. A larger one keeps closer
// to the targets, and gives up more score.
pub fn Matcher.new(destinations: [Destination], step: Step) -> Matcher fails SetupError {
  // Every valid setup is accepted, and a refusal names a fault that the setup really has.
  claim succeeds == is_valid_setup(destinations)
  claim if fails SetupError(error) { has_fault(destinations, error) }

  // The destinations are the ones that were given. Each has the handicap and target that it
  // carried, or else those that its count gives.
  claim if succeeds {
    result.is_saved_as(destinations) and result.step == step and result.given_up == 0
  }

  claim if succeeds and (every each in destinations { each.carried is none }) {
    if result.destinations() returns saved { saved == destinations }
  }

  // Counts that are carried over use up room, but they aren't among the items in the report on
  // what's out of reach.
  claim if succeeds { result.started_with(destinations) }
  claim if succeeds {
    result.items_seen() == 0 and every group: List<Text> {
      result.items_eligible_for(group) == 0 and result.items_only_for(group) == 0
    }
  }

  pricing = check_setup(destinations, step)
  var by_name = Map<Text, Member>(), duty_share: Size = 0, open_share: Size = 0
  for at, destination in destinations {
    invariant by_name.size == at
    invariant every done in 0..at {
      by_name.keys()[done] == destinations[done].name
        and starts_as(by_name.values()[done], destinations[done], pricing)
    }

    invariant by_name.values().sum(each => each.placed)
      == destinations[..at].sum(each => each.placed)
    invariant by_name.values().sum(each => each.share) == destinations[..at].sum(each => each.share)
    invariant duty_share == by_name.values().sum(each => each.duty_share())
    invariant open_share == by_name.values().sum(each => each.open_share())

    start = destination.carried else pricing.by_count(destination.share, destination.placed)
    joined = Member.new(destination, start, Meters {})
    duty_share += joined.duty_share()
    open_share += joined.open_share()
    by_name[destination.name] = joined
  }

  matcher = Matcher {
    by_name,
    step,
    total_share: pricing.total_share,
    duty_share,
    open_share,
    placed: pricing.placed,
    arrivals: reach.Tally.new(),
  }

  prove matcher.is_saved_as(destinations)
  prove if (every each in destinations { each.carried is none }) { matcher.are_counts_enough() }
  matcher
}

// Checks a setup, and adds it up.
fn check_setup(destinations: [Destination], step: Step) -> Pricing fails SetupError {
  claim succeeds == is_valid_setup(destinations)
  claim if fails SetupError(error) { has_fault(destinations, error) }
  claim if succeeds {
    result.step == step
      and result.size == destinations.size
      and result.size <= result.total_share
      and result.total_share == destinations.sum(each => each.share)
      and result.placed == destinations.sum(each => each.placed)
  }

  if destinations.is_empty() { fail :no_destinations }

  var names = Set<Text>(), total_share = 0, placed: Size = 0
  for at, destination in destinations {
    invariant every name in names {
      any done in 0..at { destinations[done].name == name }
    }

    invariant every done in 0..at { names.has(destinations[done].name) }

    name = destination.name
    if names.has(name) { fail :duplicate_name(name) }
    if destination.cap is some(cap) and destination.placed > cap { fail :over_cap(name) }
    total_share = Share.of(total_share + destination.share) else fail :shares_too_large
    if placed + destination.placed > max_starting_count { fail :counts_too_large }
    placed += destination.placed
    names.add(name)
  }

  Pricing { step, size: u32(destinations.size), total_share, placed }
}

// The claims above are written in terms of these definitions, which are never compiled.

// The limits are written out as the README gives them, so that a slip in a constant is caught.
pub spec fn is_valid_setup(destinations: [Destination]) -> Bool {
  destinations.size > 0
    and destinations.all_distinct(each => each.name)
    and (every each in destinations { not each.is_over_cap() })
    and destinations.sum(each => each.share) < 1 << 32
    and destinations.sum(each => each.placed) <= 1 << 55
}

pub spec fn has_fault(destinations: [Destination], error: SetupError) -> Bool {
  match error {
    :no_destinations => destinations.size == 0
    :duplicate_name(name) => destinations.count(each => each.name == name) >= 2
    :over_cap(name) => any each in destinations { each.name == name and each.is_over_cap() }
    :shares_too_large => destinations.sum(each => each.share) >= 1 << 32
    :counts_too_large => destinations.sum(each => each.placed) > 1 << 55
  }
}

pub spec fn Destination.is_over_cap(self) -> Bool { @cap is some(cap) and @placed > cap }

spec fn starts_as(each: Member, given: Destination, pricing: Pricing) -> Bool {
  account = each.account(Meters {})
  each.is_from(given)
    and each.starting_count == given.placed
    and account.part == 0
    and account.items_on_duty == 0
    and if given.carried is some(carried) {
      account.is_from(carried)
    } else {
      account.handicap == handicap_by_count(
        pricing.step, pricing.size, pricing.total_share, pricing.placed, each.share, each.placed,
      ) and account.target == target_by_count(pricing.total_share, pricing.placed, each.share)
    }
}

pub spec fn Matcher.started_with(self, destinations: [Destination]) -> Bool {
  @by_name.size == destinations.size and every at, each in destinations {
    now = @by_name.values()[at]
    now.name == each.name
      and now.share == each.share
      and now.cap == each.cap
      and now.is_paused == each.is_paused
      and now.starting_count == each.placed
      and now.part_offset.units() == 0
      and now.on_duty_offset == 0
  }
}
