// Why a matcher that's made from saved destinations is like the one that they were saved from.
part of quotamatch

pub spec fn Matcher.has_step(self, step: Int) -> Bool { @step == step }

// Whether the two have the same destinations, with the same counts, handicaps and targets.
internal spec fn Matcher.is_like(self, other: Matcher) -> Bool {
  @names() == other.names()
    and @are_counts_enough() == other.are_counts_enough()
    and every name in @names() {
      @is_on_duty(name) == other.is_on_duty(name)
        and @has_room_at(name) == other.has_room_at(name)
        and @count(name) == other.count(name)
        and @account(name).handicap == other.account(name).handicap
        and @account(name).target == other.account(name).target
    }
}

internal proof fn saved_setup_is_valid(matcher: Matcher, saved: [Destination]) {
  require matcher.is_saved_as(saved), matcher.placed <= 1 << 55
  claim is_valid_setup(saved)

  totals_are_saved(matcher.by_name.values(), saved)
  prove every at, each in saved { each.name == matcher.names()[at] }
}

internal proof fn saved_alike(a: Matcher, b: Matcher, saved: [Destination]) {
  require a.is_saved_as(saved), b.is_saved_as(saved), a.step == b.step
  claim a.is_like(b)

  totals_are_saved(a.by_name.values(), saved)
  totals_are_saved(b.by_name.values(), saved)
  prove a.placed == b.placed, a.total_share == b.total_share
  prove every at, each in saved { each.name == a.names()[at] and each.name == b.names()[at] }
  prove a.names() == b.names()
  prove every at in 0..saved.size {
    x = a.by_name.values()[at]
    y = b.by_name.values()[at]
    x.account(a.meters).handicap == y.account(b.meters).handicap
      and x.account(a.meters).target == y.account(b.meters).target
      and a.is_by_count(x) == b.is_by_count(y)
  }
}

proof fn totals_are_saved(all: [Member], saved: [Destination]) {
  require all.size == saved.size, every at, each in saved { all[at].is_from(each) }
  claim all.sum(each => each.placed) == saved.sum(each => each.placed)
  claim all.sum(each => each.share) == saved.sum(each => each.share)

  if all.size > 0 { totals_are_saved(all[..all.size - 1], saved[..all.size - 1]) }
}
