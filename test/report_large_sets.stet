// Checks that the report's time and memory stay in proportion to the team and the different sets
// seen, for many ways that large sets can overlap. The time is set against that for sets that are
// drawn at random, so any machine can run this.
import tasks { Limits }
import ./streams { Caps, LargeSets, Run, Stream }

const team_size = 1_200
const most_times_slower = 10

// The memory that's allowed for each destination and each different set, and for each name in one.
const bytes_per_entry = 1_000
const bytes_per_name = 64

// There's one item for each position in order, or several times as many at random positions. With
// repeats, each of those comes up to 60 times.
type Arrivals = in_order | at_random | with_repeats

fn plain_stream(sets: LargeSets, arrivals: Arrivals) -> Stream {
  stream = Stream { layout: :large(sets), team_size, draws: team_size }
  match arrivals {
    :in_order => Stream { ..stream, is_in_order: true }
    :at_random => Stream { ..stream, draws: 8 * team_size }
    :with_repeats => Stream { ..stream, draws: team_size / 2, most_repeats: 60 }
  }
}

// Each stream is also tried with this absence, slope and caps.
table variation(sets: LargeSets, arrivals: Arrivals) -> (F64, Int, Caps) {
  :random_half    | :in_order     => (0.01, 5, :no)
  :random_half    | :at_random    => (0.01, 0, :no)
  :random_half    | :with_repeats => (0.1, 100, :mixed)
  :at_or_below    | :in_order     => (0.1, 100, :no)
  :at_or_below    | :at_random    => (0.01, 0, :no)
  :at_or_below    | :with_repeats => (0.01, 0, :mixed)
  :two_skills     | :in_order     => (0.1, 100, :no)
  :two_skills     | :at_random    => (0.1, 0, :mixed)
  :two_skills     | :with_repeats => (0.1, 0, :no)
  :ranges         | :in_order     => (0.01, 5, :mixed)
  :ranges         | :at_random    => (0.1, 100, :no)
  :ranges         | :with_repeats => (0.1, 0, :mixed)
  :all_but_author | :in_order     => (0.1, 0, :no)
  :all_but_author | :at_random    => (0.1, 5, :no)
  :all_but_author | :with_repeats => (0.1, 100, :no)
}

fn all_streams() -> List<Stream> {
  LargeSets.all.flat_map(sets => Arrivals.all.flat_map(arrivals => {
    plain = plain_stream(sets, arrivals)
    (absence, slope, caps) = variation(sets, arrivals)
    [plain, Stream { ..plain, absence, slope, caps }]
  }))
}

// How long the report took, or none if it needed more memory than the sets allow.
fn time_of(run: Run) -> Duration? {
  memory = bytes_per_entry * (team_size + run.sets) + bytes_per_name * run.names
  run.time_report(Limits { memory })?.took
}

fn main() -> u8 {
  usual = plain_stream(:random_half, :at_random).run()
  usual_time = time_of(usual) else return 1
  var failures = 0
  for stream in all_streams() {
    run = stream.run()

    // Even a small run is allowed the usual time, since a busy machine can't time anything shorter.
    allowed = max(usual_time * most_times_slower * run.names / usual.names, usual_time)
    if not (time_of(run) is some(time) and time <= allowed) { failures += 1 }
    Console.print("  {allowed} allowed")
  }

  Console.print("{failures} were out of proportion")
  if failures == 0 { 0 } else { 1 }
}
