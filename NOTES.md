# Notes

## Open questions
There are none.

## Rules that must always hold
1. No character is picked twice, or picked after a ban.
2. A suggested pick always leaves that team's characters assignable to different roles.
3. A flexible character stays flexible: no pick is ruled out while some assignment of roles allows it.
4. A score is labeled exact only when the search reached the end of the draft.
5. The search's shortcuts never change the answer: the choices and scores are those that trying every draft, to the same turn, would give. That's so with pools and comfort too.
6. Playing a choice and its expected replies gives the score that was promised. The choice reports just the forfeits that those moves make certain.
7. Taking a move back, or having one refused, leaves the draft as it was. That's so for a missed ban too.
8. No call panics or hangs, whatever the setup, the moves and the limits, as long as it asks for at least one choice.
9. No pick that's recorded, suggested or expected is outside its team's pool, and each team can always be given different roles by its own pool.
10. A used-up character is never picked, banned or suggested.
11. A change of pool never loses, adds or alters a move.
12. A refused change of pool says why, and leaves the draft as it was.

## Other rules
- A pick or a ban removes a character for both teams. A captain may ban outside either pool.
- A team with a pool picks only from it, and by its roles alone, which may be fewer or more than the shared ones. A team with no pool uses the shared roles, and an empty pool has nobody in it.
- A character that a pool lists twice has the roles of both entries. One with no roles isn't in the pool.
- Either team may be given a new pool at any point, even once the draft is over. It replaces the old one whole, and giving none puts the team on the shared roles. The lead, the comfort and the other team's pool stay.
- A change of pool isn't a move. It uses no turn, and `undo` doesn't bring the old pool back.
- After a change of pool, the picks that were forfeited since the last move are decided again, in order. The first that has somebody is the next turn, even if the draft had ended. A pick that now has nobody is forfeited at once.
- Once a move has followed a forfeit, a pool that would have had somebody for that pick is refused. That goes by who was available then, even if they've since been picked or banned.
- A new pool has to fit the picks that its team has already made, even if their player has been substituted.
- A refused pool gets the setup's reason, if the setup would refuse it. Otherwise the reason is about the earliest turn that it doesn't fit: a pick that's outside it, a pick with no open role, or a forfeit that it has somebody for.
- A team gains its comfort for a character by picking it, in whatever role. Comfort that isn't listed is 0. One that's listed twice counts once, and is refused if the two disagree. Comfort for a character outside the pool is allowed.
- A character may be listed as used up more than once, and may be in a pool too.
- A lineup lists a role for a character just when some way of giving the team's picks different roles gives it that one.
- A team that has no character that it may pick forfeits that pick, and the draft goes on. The adviser counts being a player behind the other team as worse than any loss of points.
- When both teams are equally short, points decide. So the adviser leaves both short when that scores better, as by banning the last two healers. The choice's `forfeits` says so.
- Where a search stops, a team's forfeits are how many players it would end the whole draft short, even if it could have every character that's still available, by its own pool. Each counts once, whether or not its turn has gone by. Points count only to the turn searched.
- A forfeited pick goes by at once. It's never the next turn, it isn't listed among the replies, and `undo` takes it back along with the move before it.
- The caller can record that the next turn's ban was missed. That uses the turn, removes nobody and isn't a forfeit. It's refused with the first reason that applies: the draft is over, out of turn, the turn is a pick.
- A missed ban is a move. `undo` takes it back and says so, and a change of pool keeps it, along with any forfeit before it.
- The adviser never suggests or expects a missed ban.
- A pick that fits no free role is refused, even if a real captain made it. The caller can give the team a pool in which it fits, and then record it.
- A refused move gets the first reason that applies: the draft is over, out of turn, no such character, used up, picked, banned, not in this team's pool, no open role.
- A character that a team has no roles for can be banned, but that team can't pick it. If the team has no pool, the reason is "no open role".
- A game has at most 256 characters and 8 roles, and no pair's value or comfort beyond 250,000 either way. Anything larger is refused, and never cut down.
- A setup is refused if any of its lists names an unknown character or role. That includes the shared roles when both teams have pools.
- A setup is refused if it has more turns than characters, or gives a team more picks than the roles that it has some character for. Used-up characters count for neither. For a team with two tanks, use two roles and give each tank both.
- The refusal of a team with too few roles lists, in order, each role that the shared roles or either pool give to anybody, even a used-up character, and that this team has no usable character for. For a change of pool, that goes by the new pool and not the one that it would replace.
- A pair that isn't listed is worth 0. One that's listed twice counts once, and is refused if the two disagree. A matchup that's listed the other way round has to have the opposite sign. A character's value with itself has to be 0.
- Until the draft is over there is always advice, even with no time or budget, since the next turn itself is always scored.
- If a bug made the search propose a line that can't be played as promised, the advice would come from a shallower search, as if time had run out.
- Of two bans that tie, one that the other team has some role for comes before one that it has none for, whether or not that role is still open.
- Otherwise, of two choices that tie, the one that led in a shallower search comes first. Failing that, it's the one that promises more, by what it gains now (comfort included) and by its average values.
- Where several replies are equally good, any one of them may be the one that's expected. The same draft and limits always give the same one.
- A limit on turns never keeps the next turn from being scored, nor the bans after a draft's last pick from being listed.
