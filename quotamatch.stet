// Sends each lead, ticket or record to its best-scoring destination that has room.

pub module

must only panic explicitly

pub type Count = Int where it >= 0

pub data Destination {
  name: Text,
  // The most items that it may ever have.
  cap: Count? = none,
  placed: Count = 0,
}

pub fn Destination.has_room(self) -> Bool {
  claim result == (@cap is none or (@cap is some(cap) and @placed < cap))

  cap = @cap else return true
  @placed < cap
}

// An item's score for each destination that's eligible for it, by name. Higher is better.
pub type Scores = Map<Text, Int>

pub data Placement { destination: Text, score: Int }

pub type Unplaced = none_eligible | all_full
pub type Outcome = placed(Placement) | unplaced(Unplaced)

pub type SetupError = no_destinations | duplicate_name(Text) | over_cap(Text)

SetupError is Shown {
  fn text(self) -> Text {
    match self {
      :no_destinations => "there has to be at least one destination"
      :duplicate_name(name) => "two destinations are named {name}"
      :over_cap(name) => "{name} already has more items than its cap"
    }
  }
}

pub data UnknownDestination { name: Text }

UnknownDestination is Shown {
  fn text(self) -> Text { "no destination is named {@name}" }
}

pub type Matcher { by_name: Map<Text, Destination> }
  // Hard caps are never exceeded.
  claim every _, destination in @by_name {
    if destination.cap is some(cap) { destination.placed <= cap }
  }

pub fn Matcher.new(destinations: [Destination]) -> Matcher fails SetupError {
  if destinations.is_empty() { fail :no_destinations }

  var by_name = Map<Text, Destination>()
  for destination in destinations {
    name = destination.name
    if by_name.has(name) { fail :duplicate_name(name) }
    if destination.cap is some(cap) and destination.placed > cap { fail :over_cap(name) }
    by_name[name] = destination
  }

  Matcher { by_name }
}

// The destinations as they stand now, in the order that they were given.
pub fn Matcher.destinations(self) -> List<Destination> { @by_name.values() }

// Says where an item would go, and changes nothing.
pub fn Matcher.preview(self, scores: Scores) -> Outcome fails UnknownDestination {
  var best: Placement? = none
  for name, score in scores {
    destination = @by_name.get(name) else fail UnknownDestination { name }
    if not destination.has_room() { continue }
    if best is some(leader) and (leader.score, name[..]) >= (score, leader.destination[..]) {
      continue
    }

    best = Placement { destination: name, score }
  }

  placement = best else return :unplaced(if scores.is_empty() { :none_eligible } else { :all_full })
  :placed(placement)
}

// Places an item.
pub fn Matcher.assign(edit self, scores: Scores) -> Outcome fails UnknownDestination {
  outcome = @preview(scores)
  if outcome is :placed(placement) {
    edit winner = @by_name.get(placement.destination) else panic("the winner is a destination")
    winner.placed += 1
  }

  outcome
}
