// Says how each destination is doing against its target.
part of quotamatch

pub data Standing {
  name: Text,
  placed: Size,
  // Its share of the items that were placed while it was on duty. The difference is its surplus or
  // shortfall.
  target: F64,
  handicap: i128,
  has_room: Bool,
  is_paused: Bool = false,
}

// How each destination is doing against its target, in the order that they were given.
pub fn Matcher.standings(self) -> List<Standing> {
  claim result.map(standing => standing.name) == @names()
  claim every standing in result {
    standing.placed == @by_name[standing.name].placed
      and standing.has_room == @has_room_at(standing.name)
      and standing.is_paused == not @is_on_duty(standing.name)
      and standing.handicap == -@adjusted(standing.name, 0)
  }

  @by_name.map((name, member) => Standing {
    name,
    placed: member.placed,
    target: @target_of(member),
    handicap: @handicap_of(member),
    has_room: member.has_room(),
    is_paused: member.is_paused,
  })
}

// A target that's a plain share is worked out as one, since the last bit of a float could differ.
fn Matcher.target_of(self, member: Member) -> F64 {
  target = member.target(@meters)
  if target != @pricing().plain_target(member.share) { return target.to_float() }
  F64(@placed) * F64(member.share) / F64(@total_share)
}

// The points that will be subtracted from this destination's next score, or none if there's no such
// destination. It's negative while the destination is short of its target.
pub fn Matcher.handicap(self, name: Str) -> i128? {
  claim (result is not none) == @by_name.has(name)
  claim if result is some(points) {
    every score: Int { @adjusted(name, score) == score - points }
  }

  @handicap_of(try @by_name.get(name))
}

fn Matcher.handicap_of(self, member: Member) -> i128 { member.handicap(@meters).whole }
