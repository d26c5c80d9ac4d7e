// Drafts two teams of three from ten characters. Both captains take the adviser's first choice.
import pickban { Choice, Draft, Pair, Setup, Team, Turn }

const tank = 0
const damage = 1
const healer = 2

type Hero = knight | golem | paladin | archer | rogue | mage | brawler | cleric | druid | bard

table roles_of(hero: Hero) -> List<Int> {
  :knight or :golem          => [tank]
  :paladin                   => [tank, healer]
  :archer or :rogue or :mage => [damage]
  :brawler                   => [tank, damage]
  :cleric or :bard           => [healer]
  :druid                     => [healer, damage]
}

fn pair(first: Hero, second: Hero, value: Int) -> Pair {
  Pair { first: Int(first), second: Int(second), value }
}

fn setup() -> Setup {
  Setup {
    turns: [
      :ban(:blue),
      :ban(:red),
      :pick(:blue),
      :pick(:red),
      :pick(:red),
      :pick(:blue),
      :pick(:blue),
      :pick(:red),
    ],
    roles: Hero.all.map(roles_of),
    partnerships: [
      pair(:knight, :cleric, 61),
      pair(:golem, :mage, 84),
      pair(:paladin, :archer, 37),
      pair(:rogue, :bard, 72),
      pair(:brawler, :druid, 49),
      pair(:golem, :rogue, -30),
    ],
    matchups: [
      pair(:rogue, :mage, 68),
      pair(:rogue, :cleric, 42),
      pair(:mage, :knight, 55),
      pair(:archer, :golem, 33),
      pair(:knight, :rogue, 26),
      pair(:brawler, :archer, 58),
      pair(:paladin, :brawler, 19),
      pair(:druid, :bard, 31),
    ],
  }
}

fn main() {
  var draft = Draft.new(setup())
  loop {
    deadline = Clock.monotonic() + 2s
    advice = draft.advise_until(() => Clock.monotonic() >= deadline, choice_count: 3) else break
    Console.print("{describe_turn(advice.turn)}:")
    for choice in advice.choices { Console.print("  {describe_choice(choice)}") }

    draft.play(advice.turn, advice.choices[0].character)
  }

  for team in Team.all {
    Console.print(
      "{team.name} has {draft.picks(team).map(name).join(", ")}, and scores {draft.lead(team)}"
    )
  }
}

fn name(character: Int) -> Text { Hero.all[character].name }

fn describe_turn(turn: Turn) -> Text {
  match turn {
    :pick(team) => "{team.name} picks"
    :ban(team) => "{team.name} bans"
  }
}

fn describe_choice(choice: Choice) -> Text {
  var text = name(choice.character).pad_end(8) + match choice.score {
    :exact(points) => "exactly {points}"
    :estimate(points) => "about {points}"
  }

  if choice.forfeits + choice.forfeit_lead > 0 { text.add(", leaving them short of players") }
  if choice.forfeits > 0 { text.add(", leaving us short of players") }
  for reply in choice.replies.first_items(2) {
    text.add(", then {describe_turn(reply.turn)} {name(reply.character)}")
  }

  text
}
