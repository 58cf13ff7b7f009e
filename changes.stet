// Changes to the team, each of which counts from when it's made.
part of quotamatch

pub type ChangeError = unknown_name(Text)

ChangeError is Shown {
  fn text(self) -> Text {
    match self {
      :unknown_name(name) => "no destination is named {name}"
    }
  }
}

// Treats a destination as left out of every item's scores, until it's resumed. It's owed nothing
// for that time. Someone who leaves is paused for good.
pub fn Matcher.pause(edit self, name: Str) fails ChangeError {
  @amend(Member { ..@member(name), is_paused: true })
}

// Puts a destination back on duty, with the handicap that it had.
pub fn Matcher.resume(edit self, name: Str) fails ChangeError {
  @amend(Member { ..@member(name), is_paused: false })
}

fn Matcher.member(self, name: Str) -> Member fails ChangeError {
  @by_name.get(name) else fail :unknown_name(name)
}

// Gives a member new terms. It keeps all that it has earned on the old ones.
fn Matcher.amend(edit self, take changed: Member) {
  was = @by_name.get(changed.name) else panic("the caller looked it up")
  changed.carry_on_from(was, @meters)
  @duty_share = @duty_share - was.duty_share() + changed.duty_share()
  @open_share = @open_share - was.open_share() + changed.open_share()
  @by_name[was.name] = changed
}
