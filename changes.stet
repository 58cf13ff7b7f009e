// Changes to the team, each of which counts from when it's made.
part of quotamatch

pub type ChangeError =
  | unknown_name(Text)
  | name_taken(Text)
  | cap_below_count(Text)
  | shares_too_large

ChangeError is Shown {
  fn text(self) -> Text {
    match self {
      :unknown_name(name) => "no destination is named {name}"
      :name_taken(name) => "a destination is already named {name}"
      :cap_below_count(name) => "{name} already has more items than that cap"
      :shares_too_large => "the shares would add up to more than {max_total_share}"
    }
  }
}

// Treats a destination as left out of every item's scores, until it's resumed. It's owed nothing
// for that time. Someone who leaves is paused for good.
pub fn Matcher.pause(edit self, name: Str) fails ChangeError {
  claim fails == not (old self).knows(name)
  claim if fails {
    identical(self, old self)
  } else {
    @has_amended(old self, Member { ..(old self).by_name[name], is_paused: true })
  }

  @amend(Member { ..@member(name), is_paused: true })
}

// Puts a destination back on duty, with the handicap that it had. Its colleagues' may have moved
// far from that, so `level` it next.
pub fn Matcher.resume(edit self, name: Str) fails ChangeError {
  claim fails == not (old self).knows(name)
  claim if fails {
    identical(self, old self)
  } else {
    @has_amended(old self, Member { ..(old self).by_name[name], is_paused: false })
  }

  @amend(Member { ..@member(name), is_paused: false })
}

// The new share applies only to the items that arrive from now on.
pub fn Matcher.set_share(edit self, name: Str, share: Share) fails ChangeError {
  claim succeeds
    == ((old @by_name).get(name) is some(was) and old @total_share - was.share + share < 1 << 32)
  claim if fails {
    identical(self, old self)
  } else {
    @has_amended(old self, Member { ..(old self).by_name[name], share })
  }

  @amend(Member { ..@member(name), share })
}

// A cap of none removes it. A cap counts all that the destination has. After lifting one, `level`
// the destination, since its handicap stands still while it's full.
pub fn Matcher.set_cap(edit self, name: Str, cap: Size?) fails ChangeError {
  claim succeeds
    == ((old @by_name).get(name) is some(was) and not (cap is some(most) and most < was.placed))
  claim if fails {
    identical(self, old self)
  } else {
    @has_amended(old self, Member { ..(old self).by_name[name], cap })
  }

  @amend(Member { ..@member(name), cap })
}

// Adds a destination at the end, on duty, with a count of 0. It starts with the middle handicap,
// which is only a guess, so `level` it next.
pub fn Matcher.join(edit self, name: Str, share: Share = 1, cap: Size? = none) fails ChangeError {
  claim fails == ((old self).knows(name) or old @total_share + share >= 1 << 32)
  claim if fails { identical(self, old self) }
  claim if succeeds {
    @is_same_but_for(old self, name) and @names() == (old self).names() + [name]
  }

  claim if succeeds {
    @by_name.get(name) is some(newcomer)
      and newcomer.is_from(Destination { name, share, cap })
      and newcomer.starting_count == 0
  }

  // It's owed nothing, and has the handicap of someone who's open, if anyone is.
  claim if succeeds {
    any colleague, _ in old @by_name {
      @account(name) == Account {
        handicap: (old self).account(colleague).handicap,
        target: 0,
        part: 0,
        items_on_duty: 0,
      } and ((old self).is_open(colleague) or old @open_share == 0)
    }
  }

  if @by_name.has(name) { fail :name_taken(name) }
  total_share = Share.of(@total_share + share) else fail :shares_too_large
  start = Carried { handicap: @middle_handicap(), target: Fine {} }
  newcomer = Member.new(Destination { name, share, cap }, start, @meters)
  @total_share = total_share
  prove @duty_share <= total_share and @open_share <= total_share
  @duty_share += newcomer.duty_share()
  @open_share += newcomer.open_share()
  @by_name[name] = newcomer
}

// Gives a destination its colleague's handicap, which writes off an old shortfall. Choose a
// colleague who takes the same kind of items, and was open all along.
pub fn Matcher.level(edit self, name: Str, colleague: Str) fails ChangeError {
  claim succeeds == ((old self).knows(name) and (old self).knows(colleague))
  claim if fails or (old self).account(name).handicap == (old self).account(colleague).handicap {
    identical(self, old self)
  }

  claim if succeeds {
    @has_changed_terms(old self, (old self).by_name[name])
      and @account(name)
        == Account { ..(old self).account(name), handicap: (old self).account(colleague).handicap }
  }

  var levelled = @member(name)
  handicap = @member(colleague).handicap(@meters)
  if handicap == levelled.handicap(@meters) { return }
  levelled.set_handicap(handicap, @meters)
  @by_name[name] = levelled
}

// The middle handicap of those that are open, or of all if none is. Of two, it's the higher.
fn Matcher.middle_handicap(self) -> Fine {
  claim any name, _ in @by_name {
    result.units() == @account(name).handicap and (@is_open(name) or @open_share == 0)
  }

  var handicaps = @by_name.filter_map((_, each) => if each.is_open() or @open_share == 0 {
    each.handicap(@meters)
  } else {
    none
  })

  handicaps.sort()
  handicaps.get(handicaps.size / 2) else panic("a team is never empty")
}

fn Matcher.member(self, name: Str) -> Member fails ChangeError {
  @by_name.get(name) else fail :unknown_name(name)
}

// Gives a member new terms. It keeps all that it has earned on the old ones.
fn Matcher.amend(edit self, take changed: Member) fails ChangeError {
  proved require @by_name.get(changed.name) is some(found)
    and changed
      == Member { ..found, share: changed.share, cap: changed.cap, is_paused: changed.is_paused }
  spec before = (old self).by_name[(old changed).name]
  claim fails
    == (((old changed).cap is some(cap) and cap < before.placed)
      or old @total_share - before.share + (old changed).share >= 1 << 32)
  claim if fails { identical(self, old self) } else { @has_amended(old self, old changed) }

  was = @by_name.get(changed.name) else panic("the caller looked it up")
  if changed == was { return }
  if changed.cap is some(cap) and cap < was.placed { fail :cap_below_count(was.name) }
  @total_share = Share.of(@total_share - was.share + changed.share) else fail :shares_too_large
  changed.carry_on_from(was, @meters)
  @duty_share = @duty_share - was.duty_share() + changed.duty_share()
  @open_share = @open_share - was.open_share() + changed.open_share()
  @by_name[was.name] = changed
}

// The claims above are written in terms of these definitions, which are never compiled.

// Whether the totals, the report's items and every other destination are as they were.
pub spec fn Matcher.is_same_but_for(self, before: Matcher, name: Str) -> Bool {
  @step == before.step
    and @placed == before.placed
    and @given_up == before.given_up
    and @meters == before.meters
    and identical(@arrivals, before.arrivals)
    and every other, was in before.by_name { other == name or @by_name.get(other) == was }
}

// Whether one destination has the share, cap and pause in `terms`, and every count is as it was.
internal spec fn Matcher.has_changed_terms(self, before: Matcher, terms: Member) -> Bool {
  was = before.by_name.get(terms.name) else return false
  now = @by_name.get(terms.name) else return false
  @is_same_but_for(before, terms.name)
    and @names() == before.names()
    and now.has_terms_of(terms)
    and now.placed == was.placed
    and now.starting_count == was.starting_count
}

// It also keeps its handicap and all that it's owed. If those were its terms, nothing has changed.
internal spec fn Matcher.has_amended(self, before: Matcher, terms: Member) -> Bool {
  was = before.by_name.get(terms.name) else return false
  @has_changed_terms(before, terms)
    and @account(terms.name) == before.account(terms.name)
    and (not was.has_terms_of(terms) or identical(self, before))
}
