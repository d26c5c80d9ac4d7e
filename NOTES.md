# Notes

## Open questions
- **What if a team has no character that it may pick?** The spec doesn't say. The team forfeits that pick and the draft goes on. The adviser counts a forfeit as worse than any loss of points, so it never trades a player for a better score.
- **What if a real captain picks a character that fits no free role?** The pick is refused, since no later suggestion could leave that team assignable. The caller can give the character another role, and replay the draft.
- **How large can a game be?** The spec gives no sizes, but masks and vector lanes have widths. They hold 256 characters, 8 roles and values up to 250,000 either way. Anything larger is refused, and never cut down.

## Rules that must always hold
1. No character is picked twice, or picked after a ban.
2. A suggested pick always leaves that team's characters assignable to different roles.
3. A flexible character stays flexible: no pick is ruled out while some assignment of roles allows it.
4. A score is labeled exact only when the search reached the end of the draft.
5. The search's shortcuts never change the answer: the choices and scores are those that trying every draft, to the same turn, would give.
6. Playing a choice and its expected replies gives the score that was promised.
7. Taking a move back, or having one refused, leaves the draft as it was.
