// series [DRAFTS]
//
// Plays a best-of-five series of tournament drafts, and prints five choices for every turn. Each
// search looks a set number of turns ahead, or as far as a budget of DRAFTS reaches. Times go to
// the log, so that the output of two builds can be compared.
import io
import pickban { Draft, Pair, Setup, Team, Turn }
import random

const role_count = 5

// A letter is a team's initial, and a capital one is a pick.
const turns: List<Turn> = "brbrbrBRRBBRrbrbRBBR".bytes.map(turn_for)

type Match {
  characters: Size,

  // Each value is the sum of this many dice, so 1 spreads them evenly and 3 gives a bell curve.
  dice: Int,

  // For each turn, how far ahead the first version of the search saw with five million drafts.
  depths: [Int; 20],
}

const series: List<Match> = [
  Match {
    characters: 120,
    dice: 1,
    depths: [8, 8, 7, 7, 6, 7, 6, 5, 10, 10, 9, 9, 8, 7, 6, 5, 4, 3, 2, 1],
  },
  Match {
    characters: 133,
    dice: 3,
    depths: [8, 8, 7, 7, 6, 7, 6, 5, 10, 10, 9, 9, 8, 7, 6, 5, 4, 3, 2, 1],
  },
  Match {
    characters: 145,
    dice: 1,
    depths: [8, 8, 7, 7, 6, 7, 6, 5, 10, 10, 9, 9, 8, 7, 6, 5, 4, 3, 2, 1],
  },
  Match {
    characters: 158,
    dice: 3,
    depths: [8, 8, 7, 7, 6, 6, 6, 5, 10, 10, 9, 9, 8, 7, 6, 5, 4, 3, 2, 1],
  },
  Match {
    characters: 170,
    dice: 1,
    depths: [8, 7, 7, 7, 6, 7, 6, 5, 10, 10, 9, 9, 8, 7, 6, 5, 4, 3, 2, 1],
  },
]

fn turn_for(letter: u8) -> Turn {
  team: Team = if letter is 'b' | 'B' { :blue } else { :red }
  if letter is 'B' | 'R' { :pick(team) } else { :ban(team) }
}

// One character in four has two or three roles, and some are stronger than others.
fn random_setup(edit rng: random.Rng, characters: Size, dice: Int) -> Setup {
  var setup = Setup { turns, roles: [] }
  strengths = List.filled_by(characters, _ => roll(edit rng, dice, 60))
  for first in 0..characters {
    own_role_count = if rng.chance(0.25) { 2 + rng.below(2) } else { 1 }
    setup.roles.push(rng.sample(List.filled_by(role_count, role => role), own_role_count))
    for second in 0..first {
      setup.partnerships.push(Pair { first, second, value: roll(edit rng, dice, 300) })
      edge = strengths[first] - strengths[second]
      setup.matchups.push(Pair { first, second, value: edge + roll(edit rng, dice, 240) })
    }
  }

  setup
}

// Returns a number from -limit to limit.
fn roll(edit rng: random.Rng, dice: Int, limit: Int) -> Int {
  var total = -limit
  for _ in 0..dice { total += rng.below(2 * limit / dice + 1) }
  total
}

fn play(seed: Int, game: Match, budget: Int?) {
  var rng = random.new(seed)
  var draft = Draft.new(random_setup(edit rng, game.characters, game.dice))
  for depth in game.depths {
    start = Clock.monotonic()
    given = if budget is some(max_drafts) {
      draft.advise(max_drafts)
    } else {
      draft.advise(Int.max_value(), max_turns: depth)
    }

    advice = given else return
    Log.line("{advice.drafts_examined} drafts in {(Clock.monotonic() - start).micros()} us")
    ranking = advice.choices.map(choice => "{choice.character} {choice.score}").join(", ")
    Console.print("{advice.turn}, {advice.turns_searched} turns: {ranking}")

    // A captain takes the first choice, or else any of the five.
    chosen = if rng.chance(0.4) { 0 } else { rng.below(advice.choices.size) }
    draft.play(advice.turn, advice.choices[chosen].character)
  }
}

fn main() -> u8 {
  args = Env.args()
  budget = args.first()?.to_int()
  if args.size > Int(budget is not none) { return io.report(2, "usage: series [DRAFTS]") }

  start = Clock.monotonic()
  for seed, game in series { play(seed, game, budget) }
  Log.line("the series took {(Clock.monotonic() - start).ms()} ms")
  0
}
