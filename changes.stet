// Changes to the team, each of which counts from when it's made.
part of quotamatch

pub type ChangeError = unknown_name(Text) | cap_below_count(Text) | shares_too_large

ChangeError is Shown {
  fn text(self) -> Text {
    match self {
      :unknown_name(name) => "no destination is named {name}"
      :cap_below_count(name) => "{name} already has more items than that cap"
      :shares_too_large => "the shares would add up to more than {max_total_share}"
    }
  }
}

// Treats a destination as left out of every item's scores, until it's resumed. It's owed nothing
// for that time. Someone who leaves is paused for good.
pub fn Matcher.pause(edit self, name: Str) fails ChangeError {
  @amend(Member { ..@member(name), is_paused: true })
}

// Puts a destination back on duty, with the handicap that it had.
pub fn Matcher.resume(edit self, name: Str) fails ChangeError {
  @amend(Member { ..@member(name), is_paused: false })
}

// The new share applies only to the items that arrive from now on.
pub fn Matcher.set_share(edit self, name: Str, share: Share) fails ChangeError {
  @amend(Member { ..@member(name), share })
}

// A cap of none removes it. A cap counts all that the destination has been given.
pub fn Matcher.set_cap(edit self, name: Str, cap: Size?) fails ChangeError {
  @amend(Member { ..@member(name), cap })
}

fn Matcher.member(self, name: Str) -> Member fails ChangeError {
  @by_name.get(name) else fail :unknown_name(name)
}

// Gives a member new terms. It keeps all that it has earned on the old ones.
fn Matcher.amend(edit self, take changed: Member) fails ChangeError {
  was = @by_name.get(changed.name) else panic("the caller looked it up")
  if changed.cap is some(cap) and cap < was.placed { fail :cap_below_count(was.name) }
  @total_share = Share.of(@total_share - was.share + changed.share) else fail :shares_too_large
  changed.carry_on_from(was, @meters)
  @duty_share = @duty_share - was.duty_share() + changed.duty_share()
  @open_share = @open_share - was.open_share() + changed.open_share()
  @by_name[was.name] = changed
}
