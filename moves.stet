// Moves, which hand items that were already placed from one destination to another.
part of quotamatch

pub type MoveError =
  | unknown_name(Text)
  | too_few_items(Text)
  | receiver_paused(Text)
  | over_cap(Text)

MoveError is Shown {
  fn text(self) -> Text {
    match self {
      :unknown_name(name) => "no destination is named {name}"
      :too_few_items(name) => "{name} doesn't have that many items"
      :receiver_paused(name) => "{name} is paused, and can't be given items"
      :over_cap(name) => "{name} would have more items than its cap"
    }
  }
}

// Hands items from one destination to another, and moves both handicaps to match. The caller
// vouches that the receiver suits them. Anyone can give, but the receiver has to be on duty and
// have room for them all.
pub fn Matcher.move(edit self, giver: Str, receiver: Str, count: Size = 1) fails MoveError {
  from = @by_name.get(giver) else fail :unknown_name(giver)
  to = @by_name.get(receiver) else fail :unknown_name(receiver)
  if count > from.placed { fail :too_few_items(giver) }
  if count == 0 or giver == receiver { return }
  if to.is_paused { fail :receiver_paused(receiver) }
  if to.cap is some(cap) and to.placed + count > cap { fail :over_cap(receiver) }

  // The giver's items from this matcher go first.
  starting_items = max(count - (from.placed - from.starting_count), 0)
  team = @team()
  gave = from.after_giving(count, starting_items, team.relief(from, @meters), @meters)
  got = to.after_receiving(count, starting_items, team.rise(to.share), @meters)
  @open_share =
    @open_share - from.open_share() - to.open_share() + gave.open_share() + got.open_share()
  @by_name[giver] = gave
  @by_name[receiver] = got
}
