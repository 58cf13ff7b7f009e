// Gives back the destinations with all that has been learned, so that a new matcher can carry on.
part of quotamatch

// A destination's handicap and its target in the standings, with their fractions.
pub data Carried { handicap: Fine, target: Fine }

// The destinations as they stand now, in the order that they were given. They hold all that has
// been learned, so a new matcher that's made from them makes the same choices. They have nothing
// `carried` for as long as the counts are enough for that.
pub fn Matcher.destinations(self) -> List<Destination> {
  claim @is_saved_as(result)
  claim every each in result { (each.carried is none) == @are_counts_enough() }

  pricing = @pricing()
  are_counts_enough =
    @by_name.all((_, each) => each.carried(@meters) == pricing.by_count(each.share, each.placed))
  @by_name.map(
    (_, each) => each.destination(if are_counts_enough { none } else { each.carried(@meters) })
  )
}

// The claims above are written in terms of these definitions, which are never compiled.

// Whether these destinations say all that placing and the standings depend on.
pub spec fn Matcher.is_saved_as(self, destinations: [Destination]) -> Bool {
  @by_name.size == destinations.size and every at, saved in destinations {
    each = @by_name.values()[at]
    each.is_from(saved)
      and if saved.carried is some(carried) {
        each.account(@meters).handicap == carried.handicap.units()
          and each.account(@meters).target == carried.target.units()
      } else {
        @is_by_count(each)
      }
  }
}

pub spec fn Matcher.are_counts_enough(self) -> Bool {
  every _, each in @by_name { @is_by_count(each) }
}

// Whether the destination's handicap and target are those that its count gives.
internal spec fn Matcher.is_by_count(self, each: Member) -> Bool {
  each.account(@meters).handicap
      == handicap_by_count(@step, @by_name.size, @total_share, @placed, each.share, each.placed)
    and each.account(@meters).target == target_by_count(@total_share, @placed, each.share)
}
