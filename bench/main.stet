// bench [CHARACTERS [MILLISECONDS [CHARACTERS_PER_PLAYER]]]
//
// Has the adviser play both sides of a 20-turn tournament draft with random values, and prints how
// far it saw in each turn. With a third number, both teams have pools and comfort.
import io
import pickban { Comfort, Draft, Member, Pair, Setup, Team, Turn }
import random

const role_count = 5

// A letter is a team's initial, and a capital one is a pick.
const turns: List<Turn> = "brbrbrBRRBBRrbrbRBBR".bytes.map(turn_for)

fn turn_for(letter: u8) -> Turn {
  team: Team = if letter is 'b' | 'B' { :blue } else { :red }
  if letter is 'B' | 'R' { :pick(team) } else { :ban(team) }
}

// One character in four has a second role. As in a real game, some are stronger than others.
fn random_setup(characters: Size) -> Setup {
  var rng = random.new(2027), setup = Setup { turns, roles: [] }
  strengths = List.filled_by(characters, _ => bell_curve(edit rng, 40))
  for first in 0..characters {
    main_role = first % role_count
    setup.roles.push(
      if rng.chance(0.25) { [main_role, rng.below(role_count)] } else { [main_role] }
    )
    for second in 0..first {
      setup.partnerships.push(Pair { first, second, value: bell_curve(edit rng, 100) })
      edge = strengths[first] - strengths[second]
      setup.matchups.push(Pair { first, second, value: edge + bell_curve(edit rng, 150) })
    }
  }

  setup
}

// Each team has a player for each role, who plays some of its characters and is better at some than
// at others. Earlier games have used up one character in sixteen.
fn with_players(take plain: Setup, per_player: Size) -> Setup {
  var rng = random.new(2028)
  everyone = List.filled_by(plain.roles.size, character => character)
  (blue_pool, blue_comfort) = random_players(edit rng, plain, per_player)
  (red_pool, red_comfort) = random_players(edit rng, plain, per_player)
  used_up = rng.sample(everyone, everyone.size / 16)
  Setup { ..plain, blue_pool, red_pool, blue_comfort, red_comfort, used_up }
}

fn random_players(
  edit rng: random.Rng,
  plain: Setup,
  per_player: Size,
) -> (List<Member>, List<Comfort>) {
  everyone = List.filled_by(plain.roles.size, character => character)
  var pool = List<Member>()
  for role in 0..role_count {
    fitting = everyone.filter(character => plain.roles[character].has(role))
    for character in rng.sample(fitting, min(per_player, fitting.size)) {
      pool.push(Member { character, roles: [role] })
    }
  }

  (pool, everyone.map(character => Comfort { character, value: bell_curve(edit rng, 150) }))
}

fn bell_curve(edit rng: random.Rng, deviation: F64) -> Int {
  (rng.normal() * deviation).round().to_int() else panic("a normal sample is finite")
}

fn main() -> u8 {
  usage: LogLine = "usage: bench [CHARACTERS [MILLISECONDS [CHARACTERS_PER_PLAYER]]]"
  args = Env.args()
  numbers = args.filter_map(arg => Size.of(try arg.to_int()))
  if args.size > 3 or numbers.size != args.size { return io.report(2, usage) }
  time_per_turn = Duration.from_ms(numbers.get(1) else 1000)

  var setup = random_setup(numbers.get(0) else 170)
  if numbers.get(2) is some(per_player) { setup = with_players(setup, per_player) }

  var draft = Draft.new(setup)
  while draft.next_turn() is some(turn) {
    start = Clock.monotonic()
    advice = draft.advise_until(() => Clock.monotonic() - start >= time_per_turn) else break
    elapsed = Clock.monotonic() - start
    best = advice.choices[0]
    Console.print(
      "{turn} {best.character}: {best.score}, {advice.turns_searched} turns, {advice.drafts_examined} drafts, {elapsed.ms()} ms"
    )
    draft.play(turn, best.character)
  }

  0
}
