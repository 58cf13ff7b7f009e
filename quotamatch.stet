// Sends each lead, ticket or record to its best match, while giving the destinations their target
// shares.
//
// Each destination has a handicap, which is subtracted from its scores. It rises while the
// destination gets more than its share and falls while it gets less, so it settles where the
// destination wins just often enough.

pub module

must only panic explicitly

// A count is a Size, so starting at half of its range leaves more room than any run could use up.
const max_starting_count = 1 << 55

// Shares and the step have 32 bits each, so that a handicap is exact in 128 bits at any count.
pub const max_total_share = 0xffff_ffff
pub type Share = Int where 1 <= it <= max_total_share

// How many points of handicap each item of surplus adds, for a destination with an average share.
pub type Step = Int where 1 <= it <= 0xffff_ffff

pub data Destination {
  name: Text,
  // Its target, relative to the others. Shares of 3 and 1 mean 75% and 25%.
  share: Share = 1,
  // The most items that it may ever have.
  cap: Size? = none,
  // How many items it has. Set this to carry on from an earlier run.
  placed: Size = 0,
}

pub fn Destination.has_room(self) -> Bool {
  cap = @cap else return true
  @placed < cap
}

// An item's score for each destination that's eligible for it, by name. Higher is better.
pub type Scores = Map<Text, Int>

pub data Placement { destination: Text, score: Int }

pub type Unplaced = none_eligible | all_full
pub type Outcome = placed(Placement) | unplaced(Unplaced)

pub type SetupError =
  | no_destinations
  | duplicate_name(Text)
  | over_cap(Text)
  | shares_too_large
  | counts_too_large

SetupError is Shown {
  fn text(self) -> Text {
    match self {
      :no_destinations => "there has to be at least one destination"
      :duplicate_name(name) => "two destinations are named {name}"
      :over_cap(name) => "{name} already has more items than its cap"
      :shares_too_large => "the shares add up to more than {max_total_share}"
      :counts_too_large => "the destinations already have more than {max_starting_count} items"
    }
  }
}

pub data UnknownDestination { name: Text }

UnknownDestination is Shown {
  fn text(self) -> Text { "no destination is named {@name}" }
}

pub type Matcher {
  by_name: Map<Text, Destination>,
  step: Step,
  total_share: Share,
  // How many items the destinations have in all.
  pub readonly placed: Size,
} where by_name.size > 0
  // Hard caps are never exceeded.
  claim every _, destination in @by_name {
    if destination.cap is some(cap) { destination.placed <= cap }
  }

// A step of about a hundredth of the range of the scores suits most uses. A larger one keeps closer
// to the targets, and gives up more score.
pub fn Matcher.new(destinations: [Destination], step: Step) -> Matcher fails SetupError {
  if destinations.is_empty() { fail :no_destinations }

  var by_name = Map<Text, Destination>(), total_share = 0, placed: Size = 0
  for destination in destinations {
    name = destination.name
    if by_name.has(name) { fail :duplicate_name(name) }
    if destination.cap is some(cap) and destination.placed > cap { fail :over_cap(name) }
    total_share = Share.of(total_share + destination.share) else fail :shares_too_large
    if placed + destination.placed > max_starting_count { fail :counts_too_large }
    placed += destination.placed
    by_name[name] = destination
  }

  Matcher { by_name, step, total_share, placed }
}

// The destinations as they stand now, in the order that they were given. They hold all that has
// been learned, so a new matcher that's made from them makes the same choices.
pub fn Matcher.destinations(self) -> List<Destination> { @by_name.values() }

// The points that will be subtracted from this destination's next score, or none if there's no such
// destination. It's negative while the destination is short of its target.
pub fn Matcher.handicap(self, name: Str) -> i128? { @handicap_of(try @by_name.get(name)) }

// This is step × surplus × average share ÷ share, rounded down. Dividing by the share makes an item
// count for more at a small destination, so items that one destination can't take are spread over
// the others in proportion to their shares, and not equally.
//
// It's worked out from the counts each time, so that rounding never builds up.
fn Matcher.handicap_of(self, destination: Destination) -> i128 {
  scaled_surplus = i128(destination.placed) * @total_share - i128(@placed) * destination.share
  (scaled_surplus * @step).floor_div(i128(@by_name.size) * destination.share)
}

// Says where an item would go, and changes nothing.
pub fn Matcher.preview(self, scores: Scores) -> Outcome fails UnknownDestination {
  var leader: Bid? = none
  for name, score in scores {
    destination = @by_name.get(name) else fail UnknownDestination { name }
    if not destination.has_room() { continue }
    bid = Bid { name, score, adjusted: i128(score) - @handicap_of(destination) }
    if leader is some(other) and not bid.beats(other) { continue }
    leader = bid
  }

  winner = leader else return :unplaced(if scores.is_empty() { :none_eligible } else { :all_full })
  :placed(Placement { destination: winner.name, score: winner.score })
}

// Places an item, which nudges the handicaps.
pub fn Matcher.assign(edit self, scores: Scores) -> Outcome fails UnknownDestination {
  outcome = @preview(scores)
  if outcome is :placed(placement) {
    edit winner = @by_name.get(placement.destination) else panic("the winner is a destination")
    winner.placed += 1
    @placed += 1
  }

  outcome
}

type Bid { name: Str, score: Int, adjusted: i128 }

// A tie goes to the higher score, so that none is given up for nothing, and then to the first name,
// so that the order of the scores doesn't matter.
fn Bid.beats(self, other: Bid) -> Bool {
  if @adjusted != other.adjusted { return @adjusted > other.adjusted }
  if @score != other.score { return @score > other.score }
  @name < other.name
}
