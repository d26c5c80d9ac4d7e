// Drafts two teams of three from ten characters: first for anyone, and then for the players that
// two teams really have. Both captains take the adviser's first choice.
import pickban { Choice, Comfort, Draft, Member, Pair, Setup, Team, Turn }

const tank = 0
const damage = 1
const healer = 2
const role_names: List<Text> = ["tank", "damage", "healer"]

type Hero = knight | golem | paladin | archer | rogue | mage | brawler | cleric | druid | bard

table roles_of(hero: Hero) -> List<Int> {
  :knight or :golem          => [tank]
  :paladin                   => [tank, healer]
  :archer or :rogue or :mage => [damage]
  :brawler                   => [tank, damage]
  :cleric or :bard           => [healer]
  :druid                     => [healer, damage]
}

fn pair(first: Hero, second: Hero, value: Int) -> Pair {
  Pair { first: Int(first), second: Int(second), value }
}

fn setup() -> Setup {
  Setup {
    turns: [
      :ban(:blue),
      :ban(:red),
      :pick(:blue),
      :pick(:red),
      :pick(:red),
      :pick(:blue),
      :pick(:blue),
      :pick(:red),
    ],
    roles: Hero.all.map(roles_of),
    partnerships: [
      pair(:knight, :cleric, 61),
      pair(:golem, :mage, 84),
      pair(:paladin, :archer, 37),
      pair(:rogue, :bard, 72),
      pair(:brawler, :druid, 49),
      pair(:golem, :rogue, -30),
    ],
    matchups: [
      pair(:rogue, :mage, 68),
      pair(:rogue, :cleric, 42),
      pair(:mage, :knight, 55),
      pair(:archer, :golem, 33),
      pair(:knight, :rogue, 26),
      pair(:brawler, :archer, 58),
      pair(:paladin, :brawler, 19),
      pair(:druid, :bard, 31),
    ],
  }
}

// Each team has a player for each role. A hero that two of them play is listed twice.
fn pool(tanks: [Hero], damage_dealers: [Hero], healers: [Hero]) -> List<Member> {
  played_as(tank, tanks) + played_as(damage, damage_dealers) + played_as(healer, healers)
}

fn played_as(role: Int, heroes: [Hero]) -> List<Member> {
  heroes.map(hero => Member { character: Int(hero), roles: [role] })
}

fn comfort(hero: Hero, value: Int) -> Comfort { Comfort { character: Int(hero), value } }

// The mage is strong whoever has it, so both teams have comfort for it. A fallback, such as blue's
// bard, is in the pool with low comfort.
fn setup_for_real_teams() -> Setup {
  Setup {
    ..setup(),
    blue_pool: pool(
      [:knight, :paladin, :brawler],
      [:archer, :mage, :druid, :brawler],
      [:cleric, :paladin, :druid, :bard],
    ),
    red_pool: pool(
      [:golem, :brawler, :knight],
      [:rogue, :mage, :archer, :brawler, :bard],
      [:bard, :druid, :cleric],
    ),
    blue_comfort: [comfort(:mage, 20), comfort(:paladin, 45), comfort(:bard, -80)],
    red_comfort: [comfort(:mage, 20), comfort(:rogue, 35), comfort(:knight, -80)],
    used_up: [Int(Hero.archer)],
  }
}

fn main() {
  play_out(Draft.new(setup()))

  Console.print("\nWith pools and comfort, and the archer used up:")
  draft = Draft.new(setup_for_real_teams())
  show_refusal(draft, [:archer])
  show_refusal(draft, [:knight, :bard, :golem])
  play_out(draft)
}

// Tries some moves on a copy of the draft, and says why one is refused.
fn show_refusal(take start: Draft, moves: [Hero]) {
  var draft = start
  for hero in moves {
    turn = draft.next_turn() else return
    draft.play(turn, Int(hero)) catch e {
      Console.print("If {describe_turn(turn)} {hero.name}: {e}")
    }
  }
}

fn play_out(take start: Draft) {
  var draft = start
  loop {
    deadline = Clock.monotonic() + 2s
    advice = draft.advise_until(() => Clock.monotonic() >= deadline, choice_count: 3) else break
    Console.print("{describe_turn(advice.turn)}:")
    for choice in advice.choices { Console.print("  {describe_choice(choice)}") }

    draft.play(advice.turn, advice.choices[0].character)
    if advice.turn is :pick(team) {
      Console.print("  Lineup: {draft.lineup(team).map(describe_member).join(", ")}")
    }
  }

  for team in Team.all {
    Console.print(
      "{team.name} has {draft.picks(team).map(name).join(", ")}, and scores {draft.lead(team)}"
    )
  }
}

fn name(character: Int) -> Text { Hero.all[character].name }

fn describe_member(member: Member) -> Text {
  "{name(member.character)} as {member.roles.map(role => role_names[role]).join(" or ")}"
}

fn describe_turn(turn: Turn) -> Text {
  match turn {
    :pick(team) => "{team.name} picks"
    :ban(team) => "{team.name} bans"
  }
}

fn describe_choice(choice: Choice) -> Text {
  var text = name(choice.character).pad_end(8) + match choice.score {
    :exact(points) => "exactly {points}"
    :estimate(points) => "about {points}"
  }

  if choice.forfeits + choice.forfeit_lead > 0 { text.add(", leaving them short of players") }
  if choice.forfeits > 0 { text.add(", leaving us short of players") }
  for reply in choice.replies.first_items(2) {
    text.add(", then {describe_turn(reply.turn)} {name(reply.character)}")
  }

  text
}
