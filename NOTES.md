# Notes

## Open questions
- **What if a team has no character that it may pick?** The spec doesn't say. The team forfeits that pick and the draft goes on. The adviser counts being a player behind the other team as worse than any loss of points.
- **Should the adviser ever leave both teams short?** It does when that scores better, as by banning the last two healers, and the choice's `forfeits` says so. The alternative is to keep its own team full at any cost. One captain's loss would then no longer be the other's gain, which alpha-beta relies on, so the adviser would have to assume that the other captain would give up a player just to take one away.
- **Should an estimate allow for a forfeit that lies past the turns searched?** It doesn't. With one healer among 120 characters, ten picks and 5 million drafts, the first captain is advised to pass over the healer, and the other can then leave them short. The alternative is to guess at such forfeits, and then an estimate would no longer be the score of its own line.
- **What if a real captain misses a ban?** It can't be recorded, since a captain can't decline one. The caller has to play a ban that didn't happen, or replay the draft without that turn.
- **What if a real captain picks a character that fits no free role?** The pick is refused, since no later suggestion could leave that team assignable. The caller can give the character another role, and replay the draft.
- **How large can a game be?** The spec gives no sizes, but masks and vector lanes have widths. They hold 256 characters, 8 roles and values up to 250,000 either way. Anything larger is refused, and never cut down.

## Rules that must always hold
1. No character is picked twice, or picked after a ban.
2. A suggested pick always leaves that team's characters assignable to different roles.
3. A flexible character stays flexible: no pick is ruled out while some assignment of roles allows it.
4. A score is labeled exact only when the search reached the end of the draft.
5. The search's shortcuts never change the answer: the choices and scores are those that trying every draft, to the same turn, would give.
6. Playing a choice and its expected replies gives the score and the forfeits that were promised.
7. Taking a move back, or having one refused, leaves the draft as it was.
8. No call panics or hangs, whatever the setup, the moves and the limits, as long as it asks for at least one choice.

## Other rules
- Both teams share one pool, and a ban removes a character for both.
- A forfeited pick goes by at once. It's never the next turn, it isn't listed among the replies, and `undo` takes it back along with the move before it.
- A choice's `forfeits` and `forfeit_lead` include picks that were forfeited earlier in the draft.
- A character with no roles can be banned but not picked.
- A setup is refused if it has more turns than characters, or gives a team more picks than there are roles. For a team with two tanks, use two roles and give each tank both.
- A pair that isn't listed is worth 0. One that's listed twice counts once, and is refused if the two disagree. A matchup that's listed the other way round has to have the opposite sign. A character's value with itself has to be 0.
- Until the draft is over there is always advice, even with no time or budget, since the next turn itself is always scored.
- If a bug made the search propose a line that can't be played as promised, the advice would come from a shallower search, as if time had run out.
- Of two choices that tie, the one that led in a shallower search comes first. Failing that, it's the one that promises more, by what it gains now and by its average values.
- Where several replies are equally good, any one of them may be the one that's expected. The same draft and limits always give the same one.
- A limit on turns never keeps the next turn from being scored, nor the bans after a draft's last pick from being listed.
