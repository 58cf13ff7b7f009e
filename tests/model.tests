// Compares a matcher whose team keeps changing and moving items with a slow model. The model is
// written from the rules in README.md, and shares no code with the package. It visits every
// destination for every item, and its fractions are exact.
import big { Integer }
import quotamatch { Destination, Matcher, OutOfReach, Outcome, Placement, Scores, Share, Step }

// The denominator is positive.
data Ratio { top: Integer, bottom: Integer }

fn ratio(top: i128, bottom: i128 = 1) -> Ratio {
  Ratio { top: Integer.from_i128(top), bottom: Integer.from_i128(bottom) }
}

fn reduced(top: Integer, bottom: Integer) -> Ratio {
  common = top.magnitude.gcd(bottom.magnitude).to_integer()
  Ratio { top: quotient(top, common), bottom: quotient(bottom, common) }
}

fn quotient(top: Integer, bottom: Integer) -> Integer {
  top.div_rounded(bottom, :floor) else panic("nothing is divided by zero")
}

fn Ratio.plus(self, other: Ratio) -> Ratio {
  reduced(@top.mul(other.bottom).add(other.top.mul(@bottom)), @bottom.mul(other.bottom))
}

fn Ratio.negated(self) -> Ratio { Ratio { ..self, top: @top.neg() } }

fn Ratio.is_below(self, other: Ratio) -> Bool { @plus(other.negated()).top.negative }

fn Ratio.floor(self) -> i128 { quotient(@top, @bottom).to_i128() else panic("it's small") }

data Rep {
  name: Text,
  share: Share,
  cap: Size?,
  placed: Size = 0,
  starting_count: Size = 0,
  is_paused: Bool = false,
  handicap: Ratio = ratio(0),
  target: Ratio = ratio(0),
  part: Ratio = ratio(0),
  items_on_duty: Int = 0,
}

fn Rep.has_room(self) -> Bool { @cap != @placed }
fn Rep.is_open(self) -> Bool { not @is_paused and @has_room() }

// `items` has the names that were eligible and on duty, for each item that the report counts.
data Model { step: Step, reps: List<Rep>, items: List<List<Text>> = [], given_up: i128 = 0 }

data Refused {}

// Each starts with the handicap that its surplus gives, and its plain share of the counts.
fn Model.new(team: [Destination], step: Step) -> Model {
  shares = team.sum(each => i128(each.share))
  total = team.sum(each => i128(each.placed))
  reps = team.map(each => Rep {
    name: each.name,
    share: each.share,
    cap: each.cap,
    placed: each.placed,
    starting_count: each.placed,
    handicap: ratio((each.placed * shares - total * each.share) * step, team.size * each.share),
    target: ratio(total * each.share, shares),
  })

  Model { step, reps }
}

fn Model.find(self, name: Str) -> Int {
  @reps.find_where(rep => rep.name == name) else fail Refused {}
}

fn Model.share_of(self, is_in: fn(Rep) -> Bool) -> Int {
  @reps.sum(rep => if is_in(rep) { Int(rep.share) } else { 0 })
}

fn Model.assign(edit self, scores: Scores) -> Outcome {
  eligible = @reps.filter(rep => scores.has(rep.name) and not rep.is_paused)
  if eligible.is_empty() { return :unplaced(:none_eligible) }
  @items.push(eligible.map(rep => rep.name))
  on_duty = @share_of(rep => not rep.is_paused)
  for edit rep in @reps {
    if rep.is_paused { continue }
    rep.part = rep.part.plus(ratio(rep.share, on_duty))
    rep.items_on_duty += 1
  }

  bidders = eligible.filter(rep => rep.has_room())
  winner = bidders.min_by(
    rep => (rep.handicap.floor() - scores[rep.name], -scores[rep.name], rep.name[..])
  ) else return :unplaced(:all_full)

  points = i128(@step) * @share_of(_ => true)
  size = @reps.size
  open = @share_of(rep => rep.is_open())
  for edit rep in @reps {
    if not rep.is_paused { rep.target = rep.target.plus(ratio(rep.share, on_duty)) }
    if rep.is_open() {
      rep.handicap = rep.handicap.plus(ratio(-points, size * open))
    }

    if rep.name == winner.name {
      rep.handicap = rep.handicap.plus(ratio(points, size * rep.share))
      rep.placed += 1
    }
  }

  score = scores[winner.name]
  given_up = (bidders.map(rep => scores[rep.name]).max() else score) - score
  @given_up += given_up
  :placed(Placement { destination: winner.name, score, given_up })
}

fn Model.join(edit self, name: Str, share: Share, cap: Size?) {
  if @reps.any(rep => rep.name == name) { fail Refused {} }
  var others = @reps.filter(rep => rep.is_open())
  if others.is_empty() { others = copy @reps }
  others.sort_with((a, b) => b.handicap.is_below(a.handicap))
  @reps.push(Rep { name, share, cap, handicap: others[(others.size - 1) / 2].handicap })
}

// Hands the items over one at a time, so a refusal leaves some of them moved.
fn Model.move(edit self, giver: Int, receiver: Int, count: Size) {
  if count > @reps[giver].placed { fail Refused {} }
  if giver == receiver { return }
  points = i128(@step) * @share_of(_ => true)
  for _ in 0..count {
    if not @reps[receiver].is_open() { fail Refused {} }
    is_starting_item = @reps[giver].placed == @reps[giver].starting_count
    size = @reps.size
    for (at, change) in [(giver, -1), (receiver, 1)] {
      edit rep = @reps[at]
      rep.placed += change
      if is_starting_item { rep.starting_count += change }
      rep.handicap = rep.handicap.plus(ratio(change * points, size * rep.share))
    }
  }
}

// The report's targets before they're rounded, found by filling one destination's room at a time.
fn Model.report_targets(self) -> List<Ratio> {
  rooms = @reps.map(rep => rep.room())
  var targets = rooms.map(room => ratio(room))
  if @is_team_full() { return targets }

  var free = List.filled_by(@reps.size, at => Int(at)).filter(at => rooms[at] > 0)
  var left = Int(@items.size)
  loop {
    var parts = ratio(0)
    for at in free { parts = parts.plus(@reps[at].part) }
    for at in free {
      part = @reps[at].part
      targets[at] = reduced(part.top.mul_int(left).mul(parts.bottom), part.bottom.mul(parts.top))
    }

    over = free.find_where(at => ratio(rooms[at]).is_below(targets[at])) else return targets
    filled = free.remove(over)
    targets[filled] = ratio(rooms[filled])
    left -= rooms[filled]
  }
}

fn Rep.room(self) -> Int {
  if @cap is some(cap) { min(cap - @starting_count, @items_on_duty) } else { @items_on_duty }
}

fn Model.is_team_full(self) -> Bool { @reps.sum(rep => rep.room()) < @items.size }

// The line that each group of destinations would have, if it's out of reach.
fn Model.true_lines(self) -> List<OutOfReach> {
  // README.md says that a target this close to a whole number counts as that number.
  tick = ratio(1, 1 << 33)
  targets = @report_targets()
  var lines = List<OutOfReach>()
  for group in 1..1 << @reps.size {
    members = List.filled_by(@reps.size, at => Int(at)).filter(at => ((group >> at) & 1) == 1)
    destinations = members.map(at => @reps[at].name)
    low = Size(members.sum(at => targets[at].plus(tick).floor()))
    high = Size(members.sum(at => -targets[at].negated().plus(tick).floor()))
    most = @items.count(item => item.any(name => destinations.has(name)))
    fewest = @items.count(item => item.all(name => destinations.has(name)))
    if most < low {
      lines.push(OutOfReach {
        problem: :too_few_eligible,
        destinations,
        target: low,
        closest: most,
      })
    }

    if fewest > high and not @is_team_full() {
      lines.push(OutOfReach {
        problem: :too_many_exclusive,
        destinations,
        target: high,
        closest: fewest,
      })
    }
  }

  lines
}

fn miss(line: OutOfReach) -> Int { (Int(line.target) - line.closest).abs() }

fn Model.check_report(self, found: [OutOfReach]) {
  lines = @true_lines()
  expect found.all(line => lines.has(line))
  expect lines.all(line => line.destinations.size > 1 or found.count(each => each == line) == 1)

  // By Hall's theorem, the best assignment misses by just as much as the worst group does.
  for problem in [:too_few_eligible, quotamatch.Problem.too_many_exclusive] {
    reported = found.filter(line => line.problem == problem)
    groups = reported.filter(
      line => not reported.any(
        group => group.destinations.size > line.destinations.size
          and group.destinations.has(line.destinations[0])
      )
    )

    expect groups.sum(miss)
      == (lines.filter(line => line.problem == problem).map(miss).max() else 0)
  }
}

fn Model.check_standings(self, matcher: Matcher) {
  standings = matcher.standings()
  expect standings.size == @reps.size and matcher.given_up == @given_up
  for at, rep in @reps {
    standing = standings[at]
    expect standing.name == rep.name and standing.placed == rep.placed
    expect standing.is_paused == rep.is_paused and standing.has_room == rep.has_room()
    expect standing.handicap == rep.handicap.floor()
    expect standing.handicap == matcher.handicap(rep.name)
    target = rep.target.top.divide_to_float(rep.target.bottom) else panic("it's small")
    expect standing.target == target
  }
}

// The team starts with the first three, so the others are unknown until they join.
type Who = c | a | b | e | d
type Points = Int where 0 <= it <= 8
type Repeats = Int where 1 <= it <= 6
type SmallCap = Int where 0 <= it <= 12

// Five of these stay under the limit on the total.
type LargeShare = Int where 1 <= it <= 850_000_000
type AnyShare = small(Repeats) | large(LargeShare)

fn AnyShare.value(self) -> Share {
  match self {
    :small(share) => share
    :large(share) => share
  }
}

type Change =
  | pause(Who)
  | resume(Who)
  | set_share(Who, AnyShare)
  | set_cap(Who, SmallCap?)
  | join(Who, AnyShare, SmallCap?)
  | level(Who, Who)

fn cap_of(cap: SmallCap?) -> Size? { cap.map(items => Size(items)) }

fn Model.apply(edit self, change: Change) {
  match change {
    :pause(who) => @reps[@find(who.name)].is_paused = true
    :resume(who) => @reps[@find(who.name)].is_paused = false
    :set_share(who, share) => @reps[@find(who.name)].share = share.value()
    :set_cap(who, cap) => {
      at = @find(who.name)
      if cap is some(items) and items < @reps[at].placed { fail Refused {} }
      @reps[at].cap = cap_of(cap)
    }
    :join(who, share, cap) => @join(who.name, share.value(), cap_of(cap))
    :level(who, colleague) => {
      handicap = @reps[@find(colleague.name)].handicap
      @reps[@find(who.name)].handicap = handicap
    }
  }
}

// Returns whether the change was accepted.
fn apply(edit matcher: Matcher, change: Change) -> Bool {
  {
    match change {
      :pause(who) => matcher.pause(who.name)
      :resume(who) => matcher.resume(who.name)
      :set_share(who, share) => matcher.set_share(who.name, share.value())
      :set_cap(who, cap) => matcher.set_cap(who.name, cap_of(cap))
      :join(who, share, cap) => matcher.join(who.name, share.value(), cap_of(cap))
      :level(who, colleague) => matcher.level(who.name, colleague.name)
    }
  } catch _ {
    return false
  }

  true
}

// The giver and the receiver are positions, which wrap around the team.
type Seat = Int where 0 <= it <= 4
type Few = Int where 0 <= it <= 6
data Move { giver: Seat, receiver: Seat, count: Few }

// What the model would be after the move, or none if it's refused.
fn Model.after(self, move: Move) -> Model? {
  var moved = copy self
  moved.move(move.giver % @reps.size, move.receiver % @reps.size, move.count) catch _ {
    return none
  }

  moved
}

// Makes the move in a matcher. If its counts were all that had to be saved, they still are.
fn Model.check_move(self, edit matcher: Matcher, move: Move) {
  giver = @reps[move.giver % @reps.size].name
  receiver = @reps[move.receiver % @reps.size].name
  before = matcher
  if @after(move) is not none {
    matcher.move(giver, receiver, move.count)
  } else {
    expect matcher.move(giver, receiver, move.count) fails
    expect matcher == before
  }

  if before.destinations().all(each => each.carried is none) {
    expect matcher.destinations().all(each => each.carried is none)
  }
}

data Round {
  moves: [Move?; 2],
  change: Change,
  is_saved: Bool,
  points: [Points?; 5],
  repeats: Repeats,
}

test "a changing team agrees with the model, and so does one that's saved and made again" (
  starts: [(AnyShare, SmallCap?, Few); 3],
  step: Step,
  rounds: [Round; 12],
) {
  team = List.filled_by(3, at => Destination {
    name: Who.all[at].name,
    share: starts[at].0.value(),
    cap: starts[at].1.map(room => Size(room + starts[at].2)),
    placed: starts[at].2,
  })

  var matcher = Matcher.new(team, step), rebuilt = copy matcher
  var model = Model.new(team, step)

  for round in rounds {
    var scores = Scores()
    for at, rep in model.reps {
      if round.points[at] is some(points) { scores[rep.name] = points }
    }

    for _ in 0..round.repeats {
      outcome = model.assign(scores)
      expect matcher.preview(scores) == outcome and matcher.assign(scores) == outcome
      expect rebuilt.assign(scores) == outcome
    }

    for move in round.moves.filter_map(each => each) {
      model.check_move(edit matcher, move)
      model.check_move(edit rebuilt, move)
      if model.after(move) is some(moved) { model = moved }
      model.check_standings(matcher)
    }

    before = matcher
    model_before = model
    is_accepted = {
      model.apply(round.change)
      true
    } catch _ {
      false
    }

    expect apply(edit matcher, round.change) == is_accepted
    expect apply(edit rebuilt, round.change) == is_accepted
    if model == model_before and round.change is not :level(_, _) { expect matcher == before }
    if round.is_saved { rebuilt = Matcher.new(rebuilt.destinations(), step) }

    model.check_standings(matcher)
    model.check_report(matcher.out_of_reach())
    expect rebuilt.standings() == matcher.standings()
    expect rebuilt.destinations() == matcher.destinations()
  }
}
