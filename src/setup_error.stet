// Why a setup is refused, and the message for each reason.
must only panic explicitly

import ./roles { max_roles }
import ./roster { max_characters }
import ./setup { Pair }
import ./turns { Team }
import ./values/build { max_value }

pub type SetupError =
  | too_many_characters(Int)
  | unknown_role(Int)
  | more_turns_than_characters
  // The list has the roles that somebody is given, but that this team has no usable character for.
  | more_picks_than_roles(Team, List<Int>)
  | unknown_character(Pair)
  | paired_with_itself(Pair)
  | value_too_large(Pair)
  | conflicting_value(Pair)
  | unknown_in_pool(Team, Int)
  | unknown_in_comfort(Team, Int)
  | comfort_too_large(Team, Int)
  | conflicting_comfort(Team, Int)
  | unknown_used_up(Int)

pub SetupError is Shown {
  fn text(self) -> Text {
    match self {
      :too_many_characters(count) =>
        "there are {count} characters, and at most {max_characters} fit"
      :unknown_role(role) => "role {role} isn't from 0 to {max_roles - 1}"
      :more_turns_than_characters => "there are more turns than characters"
      :more_picks_than_roles(team, empty) =>
        "{team.name} has more picks than roles that it can fill{empty_roles_clause(empty)}"
      :unknown_character(pair) => "{label_of(pair)} names a character that doesn't exist"
      :paired_with_itself(pair) => "{label_of(pair)} gives a character a value with itself"
      :value_too_large(pair) => "{label_of(pair)} has a value outside -{max_value} to {max_value}"
      :conflicting_value(pair) => "{label_of(pair)} was already given a different value"
      :unknown_in_pool(team, character) =>
        "{team.name}'s pool has character {character}, which doesn't exist"
      :unknown_in_comfort(team, character) =>
        "{team.name} has comfort for character {character}, which doesn't exist"
      :comfort_too_large(team, character) =>
        "{team.name}'s comfort for {character} is outside -{max_value} to {max_value}"
      :conflicting_comfort(team, character) =>
        "{team.name}'s comfort for {character} was already given a different value"
      :unknown_used_up(character) => "character {character} is used up, but doesn't exist"
    }
  }
}

fn empty_roles_clause(empty: [Int]) -> Text {
  if empty.is_empty() { return "" }
  noun = if empty.size == 1 { "role" } else { "roles" }
  ", and no character for {noun} {empty.map(role => "{role}").join(", ")}"
}

fn label_of(pair: Pair) -> Text { "the pair of {pair.first} and {pair.second}" }
