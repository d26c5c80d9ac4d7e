# Notes

## Rules that must always hold
1. No character is picked twice, or picked after a ban. A used-up character is never picked, banned or suggested.
2. No pick that's recorded, suggested or expected is outside its team's pool, and each leaves that team's characters assignable to different roles by its own pool.
3. A flexible character stays flexible: no pick is ruled out while some assignment of roles allows it.
4. A score is labeled exact only when the search reached the end of the draft.
5. The search's shortcuts never change the answer: the choices and scores are those that trying every draft, to the same turn, would give.
6. Playing a choice and its expected replies gives the score that was promised. The choice reports just the forfeits that those moves make certain.
7. Taking back a move, which may be a missed ban, leaves the draft as it was before it. A refused move or change of pool says why, and changes nothing.
8. A change of pool never loses, adds or alters a move.
9. No call panics or hangs, whatever the setup, the moves and the limits, as long as it asks for at least one choice.

## Other rules
**Setups**
- A setup is refused if any of its lists names an unknown character or role, even the shared roles when both teams have pools. Anything beyond a limit is refused, and never cut down.
- A setup is refused if it has more turns than characters. Used-up characters count neither for that nor for the roles that a team can fill.
- The refusal of a team with too few roles lists, in order and in its message too, each role that the shared roles or either pool give to anybody, even a used-up character, and that this team has no usable character for. For a change of pool, that goes by the new pool and not the one that it would replace.
- A pair that isn't listed is worth 0. A pair or a comfort that's listed twice counts once, and is refused if the two disagree. A matchup that's listed the other way round has to have the opposite sign, and a character's value with itself has to be 0.
- A pool may give a character more roles than the shared ones, and an entry with no roles doesn't put it in the pool. Comfort for a character outside the pool is allowed, and so is listing a character as used up twice.

**Moves**
- A refused move gets the first reason that applies: the draft is over, out of turn, no such character, used up, picked, banned, not in this team's pool, no open role. For a missed ban, the first two are followed by: the turn is a pick.
- A character that a team has no roles for can be banned. If a team with no pool tries to pick it, the reason is "no open role".
- A forfeited pick goes by at once, so it's never the next turn, and it isn't listed among the replies. A missed ban isn't a forfeit.

**Changes of pool**
- The picks that were forfeited since the last move are decided again, in order. The first that has somebody is the next turn, and a pick that now has nobody is forfeited at once.
- Once any move has followed a forfeit, even a missed ban, whether a pool would have filled it goes by who was available then.
- A refused pool gets the setup's reason before any other. Otherwise the reason is about the earliest turn that it doesn't fit.

**Advice**
- Of two bans that tie, one that the other team has some role for comes before one that it has none for, whether or not that role is still open.
- Otherwise, of two choices that tie, the one that led in a shallower search comes first. Failing that, it's the one that promises more, by what it gains now (comfort included) and by its average values.
- Where several replies are equally good, any one of them may be the one that's expected. The same draft and limits always give the same one.
- A limit on turns never keeps the bans after a draft's last pick from being listed.
