# Reviews

## 2027-01-08, at 72d7ee6
**No bug was found.**

### For the owner to decide
README.md or NOTES.md names each of these gaps, but they could hurt a captain. The worst is first.

1. **The top advice can be a ban that costs the team its own player.** An estimate sees no forfeit past the turns searched. README.md warns that it may pass over a role's last character, but it will also advise banning one.
   - Input: 170 characters, where c has role c % 5, and no pairs. The turns are bench/main.stet's, `brbrbrBRRBBRrbrbRBBR`. Blue's pool has everyone in roles 0 to 3, but only 4 and 9 in role 4. Red has no pool, and its comfort for 4 and for 9 is 100. The first four bans are 0, 1, 2 and 3.
   - `advise(10_000_000)` searches 14 turns. Blue's best bans are given as 4 and 9, each `:estimate(0)` with `forfeits` 0, ahead of 5 at -100. Thirty seconds gives the same.
   - If blue bans 4, red can ban 9, and blue ends a player short. After any ban but those two, blue picks whichever of them red leaves. By the package's own ranking, 4 and 9 are the two worst bans.
   - Even once both are banned and the forfeit is certain, blue's next advice says `forfeits` 0.
   - Should the advice avoid such a ban, or warn of it?
2. **A missed ban can't be recorded.** With turns `rBR`, if red lets its ban lapse, blue's pick is refused as out of turn. The caller has to start again, or invent a ban, which takes a character from both teams. Should a captain be able to pass?
3. **A small, crowded game is slow to become exact.** Take 16 characters, where c has role c % 5 and both teams' comfort is c × c, and the turns `brbrBRRBBRrbRBBR`. The top five choices took 25 s. Plain alpha-beta with a large table scored all 16 in 11 s. Six other games with those turns weren't exact after 40 s, and `advise_until` stopped on time. Does the table's size need to be an option?

### What was tried
All of it went through the public calls of a built program, and none of it is committed.
- About 937,000 positions, in games of 5 to 64 characters and up to 14 turns, were compared with a separate alpha-beta: the scores, each reply, and that no better choice was left out. They had pools, comfort, used-up characters, scarce roles, many ties, and values on both sides of the narrow rows' limit. None differed. Another 226 were too large for the other search.
- In games of 30 to 256 characters and up to 24 turns, about 133,000 checks showed that a score holds as the draft is played on, and with the teams swapped and the characters renumbered.
- About 960,000 random calls of `play`, `undo` and `set_pool` were compared with a separate model, along with the lineups and the reasons for refusing a pool.
- Three tournament orders were played with 18 kinds of values and pools, at 300 ms a turn. No search overran. Drafts of 256 turns and the extreme limits caused no panic.
- README.md's examples run in a new project after `stet add`, and `stet prove deps` passes there. The benchmark's depths and memory are as README.md says.

## 2027-01-08, at 089235b
This review looked where the last one didn't. **It found one bug, of speed, and no wrong score.**

### Bug: once bans have emptied a role, a search of under a second takes minutes
- Input: 170 characters, where c has role c % 5. For each `first` a and `second` b below it, the partnership is (31ab + a + b) % 201 - 100, and the matchup is (17ab + a) % 199 - 99. One team has no pool. The short team's has the characters below 50 in roles 0 to 3, and only 4 and 9 in role 4. The other team bans both. Play the moves below, and ask for five choices, with time enough to be exact.
- The right answer: the short team is sure to forfeit its last pick and no other, so that turn has nothing to search. The scores are those of the same draft with that turn left out of the setup, which the package finds quickly. It's quick too if that pool has all ten characters for role 4, though there are then more drafts to try.
- What it did: it gave those same choices and scores, but took 600 to 1,200 times as long.

| Turns | Short team | Moves so far | Time to be exact | With that turn left out | With ten in role 4 |
|-|-|-|-|-|-|
| `brbrbrBRRBBRrbrbRBBR` | blue | 0, 4, 1, 9, 2, 3, 5 | **76 s**, 1,812 million drafts | 0.12 s, 4 million | 0.56 s |
| `brbrbrbrbrBRRBBRRBBR` | red | 4, 0, 9, 1, 2, 3, 5, 6, 7, 8 | **116 s**, 2,619 million | 0.10 s, 3 million | 0.88 s |
| `brbrbrBRRBBRrbrbRBBR` | red | 4, 0, 9, 1, 2, 3 | **stopped at 420 s** | 0.70 s, 15 million | not tried |

`advise_until` does stop on time, so a captain on the clock gets poorer advice instead. In the first row, 30 s gives 74 at `:estimate(493)` with `forfeit_lead` 0, where the whole draft gives `:exact(778)` and 1. It also lists 53 in place of 111, the fourth best.

With no pairs at all, the third row takes 281 s, against 0.06 s with that turn left out. Following the adviser's own bans leads to such forfeits when a team with three characters a player meets one with no pool. With random values, the 11th turn from the end then took 3.4 s to be exact, against 0.1 s with no pools.

### For the owner to decide
NOTES.md gives each of these rules. The last review's three questions are still open too.

1. **The adviser gives up one of its own players for a single point, trusting a pool that's a guess.**
   - Input: characters 0 to 3 have role 0, and 4 to 6 have role 1. The turns are `bbRBRB`. Both pools have 0 to 5 in those roles, and red's comfort for 4 and for 5 is 1.
   - Blue is told to ban 4 and then 5, at `:exact(0)` with `forfeits` 1, ahead of a full team at `:exact(-1)`. If red then surprises it with 6, recorded as README.md shows, only blue is a player short.
   - Should a full team rank above two teams that are equally short?
2. **A series that uses up a player's last character gets the whole setup refused.** Characters 0 to 2 have role 0, 3 to 5 have role 1, and the turns are `BRRB`. Red's pool is 1, 2 and 4, and 4 is used up. `Draft.new` says "red has more picks than roles that it can fill", and doesn't name the role. Had 4 been banned, red would just forfeit. Should it be accepted, or name the role?
3. **A substitute's pool is refused if it leaves out an earlier pick.** In that game with no pools and nobody used up, blue picks 0 and red picks 1. A pool for red of 2, 3 and 4 fails with `:pick_left_out(1)`. This is NOTES.md's open question, and README.md gives the way around it.

### What was tried
All of it went through the public calls of a program that added the package, and none of it is committed.
- Large games were built from 4 to 14 kinds of identical characters, so that a separate alpha-beta could find the true answer. About 104,000 positions were compared, 73,000 of them with 65 to 256 characters, and 11,000 searched 15 to 35 turns ahead. None differed in its scores, `forfeit_lead`, ranking, the replies that were sampled, or putting first a tied ban that the other team plays. Another 904 were too large for the other search.
- Those games had up to 8 roles, long runs of one team's picks or bans, many rounds of bans, values at the limits, 6,000 changes of pool, and from one choice to all of them. No search passed its budget after the next turn was scored, or gave an estimate with budget to spare.
- About 4,400 calls gave the same advice in a plain build, one without AVX-512, a development build and JavaScript. So did the plain build in three tasks at once, and in `tasks.isolated`. Drafts of 256 turns caused no panic in any of them. JavaScript examined 0.4 million drafts a second, against 12 million.
- 144 whole drafts were played at 300 ms a turn, with ten bans at the start, a 24-turn order, tiers, factions, lopsided pools, and 1 to 256 choices. No search overran.
