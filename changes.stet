// Changes to the team, each of which counts from when it's made.
part of quotamatch

pub type ChangeError =
  | unknown_name(Text)
  | name_taken(Text)
  | cap_below_count(Text)
  | shares_too_large

ChangeError is Shown {
  fn text(self) -> Text {
    match self {
      :unknown_name(name) => "no destination is named {name}"
      :name_taken(name) => "a destination is already named {name}"
      :cap_below_count(name) => "{name} already has more items than that cap"
      :shares_too_large => "the shares would add up to more than {max_total_share}"
    }
  }
}

// Treats a destination as left out of every item's scores, until it's resumed. It's owed nothing
// for that time. Someone who leaves is paused for good.
pub fn Matcher.pause(edit self, name: Str) fails ChangeError {
  @amend(Member { ..@member(name), is_paused: true })
}

// Puts a destination back on duty, with the handicap that it had.
pub fn Matcher.resume(edit self, name: Str) fails ChangeError {
  @amend(Member { ..@member(name), is_paused: false })
}

// The new share applies only to the items that arrive from now on.
pub fn Matcher.set_share(edit self, name: Str, share: Share) fails ChangeError {
  @amend(Member { ..@member(name), share })
}

// A cap of none removes it. A cap counts all that the destination has been given.
pub fn Matcher.set_cap(edit self, name: Str, cap: Size?) fails ChangeError {
  @amend(Member { ..@member(name), cap })
}

// Adds a destination at the end, on duty, with a count of 0. It starts with the middle handicap,
// which is only a guess if the team has regions that share no items. Then use `level` too.
pub fn Matcher.join(edit self, name: Str, share: Share = 1, cap: Size? = none) fails ChangeError {
  if @by_name.has(name) { fail :name_taken(name) }
  total_share = Share.of(@total_share + share) else fail :shares_too_large
  start = Carried { handicap: @middle_handicap(), target: Fine {} }
  newcomer = Member.new(Destination { name, share, cap }, start, @meters)
  @total_share = total_share
  @duty_share += newcomer.duty_share()
  @open_share += newcomer.open_share()
  @by_name[name] = newcomer
}

// Gives a destination its colleague's handicap, which writes off an old shortfall.
pub fn Matcher.level(edit self, name: Str, colleague: Str) fails ChangeError {
  var levelled = @member(name)
  levelled.set_handicap(@member(colleague).handicap(@meters), @meters)
  @by_name[name] = levelled
}

// The middle handicap of those that are open, or of all if none is. Of two, it's the higher.
fn Matcher.middle_handicap(self) -> Fine {
  var handicaps = @by_name.filter_map((_, each) => if each.is_open() or @open_share == 0 {
    each.handicap(@meters)
  } else {
    none
  })

  handicaps.sort()
  handicaps.get(handicaps.size / 2) else panic("a team is never empty")
}

fn Matcher.member(self, name: Str) -> Member fails ChangeError {
  @by_name.get(name) else fail :unknown_name(name)
}

// Gives a member new terms. It keeps all that it has earned on the old ones.
fn Matcher.amend(edit self, take changed: Member) fails ChangeError {
  was = @by_name.get(changed.name) else panic("the caller looked it up")
  if changed.cap is some(cap) and cap < was.placed { fail :cap_below_count(was.name) }
  @total_share = Share.of(@total_share - was.share + changed.share) else fail :shares_too_large
  changed.carry_on_from(was, @meters)
  @duty_share = @duty_share - was.duty_share() + changed.duty_share()
  @open_share = @open_share - was.open_share() + changed.open_share()
  @by_name[was.name] = changed
}
