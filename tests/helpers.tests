// Short ways to write a setup and to read advice. The models don't use these.
import pickban { Advice, ChoiceCount, Draft, Member, Score, Setup, Team }

pub fn in_role(role: Int, characters: [Int]) -> List<Member> {
  characters.map(character => Member { character, roles: [role] })
}

pub fn give_pool(edit setup: Setup, team: Team, take pool: List<Member>?) {
  if team == :blue { setup.blue_pool = pool } else { setup.red_pool = pool }
}

pub fn draft_after(setup: Setup, moves: [Int]) -> Draft {
  var draft = Draft.new(setup)
  for character in moves {
    draft.play(draft.next_turn() else panic("the draft is over"), character)
  }

  draft
}

// The draft mustn't be over. With no limits, the advice is exact.
pub fn advice_for(
  draft: Draft,
  max_drafts: Int = Int.max_value(),
  choice_count: ChoiceCount = 5,
  max_turns: Int = Int.max_value(),
) -> Advice {
  draft.advise(max_drafts, choice_count, max_turns) else panic("no advice")
}

// Each choice's character and score.
pub fn scores_in(advice: Advice) -> List<(Int, Score)> {
  advice.choices.map(choice => (choice.character, choice.score))
}

// Each choice's character, forfeits and forfeit lead.
pub fn forfeits_in(advice: Advice) -> List<(Int, Int, Int)> {
  advice.choices.map(choice => (choice.character, choice.forfeits, choice.forfeit_lead))
}
