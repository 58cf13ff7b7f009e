// Routes a month of sales leads to four people. Ana is the best match for most of them, and Dee
// takes only the leads from one small region.
import quotamatch { Destination, Matcher, Scores }
import random

// Someone who isn't eligible for a lead is left out of its scores.
fn next_lead(edit rng: random.Rng) -> Scores {
  var scores = Scores()
  scores["Ana"] = rng.between(40, 100)
  scores["Ben"] = rng.between(20, 90)
  scores["Cy"] = rng.between(10, 80)
  if rng.chance(0.05) { scores["Dee"] = rng.between(30, 100) }
  scores
}

fn main() {
  team = [
    Destination { name: "Ana", share: 30 },
    Destination { name: "Ben", share: 30 },
    Destination { name: "Cy", share: 30, cap: 1_400 },
    Destination { name: "Dee", share: 10 },
  ]

  var matcher = Matcher.new(team, step: 1), rng = random.new(1)
  for lead in 1..=5_000 {
    match matcher.assign(next_lead(edit rng)) {
      :placed(to) => if lead % 1_000 == 0 {
        Console.print(
          "Lead {lead} goes to {to.destination}, scoring {to.score} and giving up {to.given_up}"
        )
      }
      :unplaced(reason) => Console.print("Lead {lead} is unplaced: {reason.name}")
    }
  }

  Console.print("")
  for standing in matcher.standings() {
    progress = "{standing.name} has {standing.placed} of {standing.target.to_fixed(0)}"
    Console.print(
      "{progress}, handicap {standing.handicap}{if standing.has_room { "" } else { ", full" }}"
    )
  }

  Console.print("\nGiven up for balance: {matcher.given_up} points over {matcher.placed} leads")
  for group in matcher.out_of_reach() { Console.print("Out of reach: {group}") }
}
