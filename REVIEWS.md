# Reviews

## 2027-01-08, at 72d7ee6
**No bug was found.**

### For the owner to decide
README.md or NOTES.md names each of these gaps, but they could hurt a captain. The worst is first.

1. **The top advice can be a ban that costs the team its own player.** An estimate sees no forfeit past the turns searched. README.md warns that it may pass over a role's last character, but it will also advise banning one.
   - Input: 170 characters, where c has role c % 5, and no pairs. The turns are bench/main.stet's, `brbrbrBRRBBRrbrbRBBR`. Blue's pool has everyone in roles 0 to 3, but only 4 and 9 in role 4. Red has no pool, and its comfort for 4 and for 9 is 100. The first four bans are 0, 1, 2 and 3.
   - `advise(10_000_000)` searches 14 turns. Blue's best bans are given as 4 and 9, each `:estimate(0)` with `forfeits` 0, ahead of 5 at -100. Thirty seconds gives the same.
   - If blue bans 4, red can ban 9, and blue ends a player short. After any ban but those two, blue picks whichever of them red leaves. By the package's own ranking, 4 and 9 are the two worst bans.
   - Even once both are banned and the forfeit is certain, blue's next advice says `forfeits` 0.
   - Should the advice avoid such a ban, or warn of it?
2. **A missed ban can't be recorded.** With turns `rBR`, if red lets its ban lapse, blue's pick is refused as out of turn. The caller has to start again, or invent a ban, which takes a character from both teams. Should a captain be able to pass?
3. **A small, crowded game is slow to become exact.** Take 16 characters, where c has role c % 5 and both teams' comfort is c × c, and the turns `brbrBRRBBRrbRBBR`. The top five choices took 25 s. Plain alpha-beta with a large table scored all 16 in 11 s. Six other games with those turns weren't exact after 40 s, and `advise_until` stopped on time. Does the table's size need to be an option?

### What was tried
All of it went through the public calls of a built program, and none of it is committed.
- About 937,000 positions, in games of 5 to 64 characters and up to 14 turns, were compared with a separate alpha-beta: the scores, each reply, and that no better choice was left out. They had pools, comfort, used-up characters, scarce roles, many ties, and values on both sides of the narrow rows' limit. None differed. Another 226 were too large for the other search.
- In games of 30 to 256 characters and up to 24 turns, about 133,000 checks showed that a score holds as the draft is played on, and with the teams swapped and the characters renumbered.
- About 960,000 random calls of `play`, `undo` and `set_pool` were compared with a separate model, along with the lineups and the reasons for refusing a pool.
- Three tournament orders were played with 18 kinds of values and pools, at 300 ms a turn. No search overran. Drafts of 256 turns and the extreme limits caused no panic.
- README.md's examples run in a new project after `stet add`, and `stet prove deps` passes there. The benchmark's depths and memory are as README.md says.
