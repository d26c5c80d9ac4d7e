# pickban
A Stet package that advises a captain in a team game's draft, where two teams take turns to pick and ban characters. You give it the turn order, the roles that each character can fill, and whole-number values for partnerships and matchups. You may add each team's pool and comfort, and the characters that a series has used up. It returns ranked choices for the next turn, each with a score and the replies that it expects.

Add it with `stet add PATH games/pickban`, where PATH is this folder.

```stet
import games/pickban { Draft, Pair, Setup }

fn main() {
  var draft = Draft.new(Setup {
    turns: [:ban(:red), :pick(:blue), :pick(:red), :pick(:red), :pick(:blue)],
    roles: [[0], [0], [0, 1], [1], [1], [0]],  // Character 2 can fill role 0 or role 1.
    partnerships: [Pair { first: 0, second: 2, value: 10 }],  // Together, 0 and 2 gain 10.
    matchups: [Pair { first: 3, second: 2, value: 4 }],  // 3 beats 2 by 4.
  })

  draft.play(:ban(:red), 5)

  deadline = Clock.monotonic() + 2s
  advice = draft.advise_until(() => Clock.monotonic() >= deadline) else return
  for choice in advice.choices {
    Console.print("{choice.character}: {choice.score}, {choice.replies.map(move => move.character)}")
  }
}
```

| Call | What it does |
|-|-|
| `Draft.new(setup)` | Starts a draft. It takes up to 256 characters, roles from 0 to 7, and values up to 250,000 either way. |
| `play(turn, character)` | Records either captain's move, or fails with the reason that it's illegal. |
| `miss_ban(turn)` | Records that the next turn's ban was missed. That's a move, which removes nobody and isn't a forfeit. |
| `undo()` | Takes back the last move, and returns `:character(c)` or `:missed_ban`. It returns none if there's no move to take back. |
| `set_pool(team, pool)` | Gives a team a new pool at any point, or fails with the reason that it doesn't fit. |
| `advise_until(is_time_up, choice_count: 5)` | Searches until it reaches the end of the draft, or your function returns true. |
| `advise(max_drafts, choice_count: 5)` | Does the same on a budget of drafts, so that the answer can be repeated. Add `max_turns: n` to count no pick that's more than n turns away. |
| `next_turn()`, `legal_choices()`, `picks(team)`, `lead(team)` | Read the draft as it stands. |
| `lineup(team)` | Gives a team's picks in order of their numbers, each with the roles that it can still take. |

`choice_count` has to be at least 1, or your call panics. Check a number from outside with `ChoiceCount.of(n)`.

A score is the advised team's partnerships and comfort, less the other team's, plus its matchups. It's `:exact` if the search reached the end of the draft. Otherwise it's an `:estimate`, which counts only the picks up to `advice.turns_searched` turns ahead. An estimate favors whoever picked last, so use it to compare choices and not to say who's winning.

A team that has no character left for its open roles forfeits the pick. Each choice's `forfeits` says how many players the advised team would be short, and its `forfeit_lead` says how many more the other team would be. Choices are ranked by `forfeit_lead`, and then by score. So the best one may leave both teams equally short.

A forfeit counts as soon as it's certain, even if its turn is past `turns_searched`. It's certain if, after the choice and its replies, the team would end short even with every character that's still available, by its own pool. **An estimate doesn't count a forfeit that isn't yet certain in that sense,** even one that the other team could force later. So a shallow search may still pass over the last character for a role, or leave both teams counting on the same one.

demo/main.stet plays a whole draft with named characters, and then another with pools, comfort and a used-up character:

    stet build demo/main.stet -o tmp/demo && tmp/demo

## Real teams
Each of these fields of a Setup may be left out.

```stet
Setup {
  ..setup,
  blue_pool: [
    Member { character: 0, roles: [0] },
    Member { character: 2, roles: [0, 1] },
    Member { character: 3, roles: [1] },
  ],
  blue_comfort: [Comfort { character: 2, value: 30 }, Comfort { character: 3, value: -50 }],
  used_up: [5],
}
```

| Field | What it says |
|-|-|
| `blue_pool`, `red_pool` | The team picks only these characters, and by these roles alone. One that's listed twice, as for two players, has the roles of both entries. A team with no pool uses the shared `roles`, and an empty pool has nobody in it. A captain may ban outside either pool. |
| `blue_comfort`, `red_comfort` | What the team gains by picking a character, in whatever role, up to 250,000 either way. It's 0 if it isn't listed. |
| `used_up` | Nobody may pick or ban these characters, even if a pool has them. |

A team with more picks than roles that it can fill is refused with `:more_picks_than_roles(team, roles)`. That lists the roles that it has no usable character for, as when a series has used up a player's last one, and so does the message.

- **To give a character's own strength,** add it to that character's comfort for both teams. List each team's total once, since two entries that disagree are refused.
- **To give a player's fallbacks,** put them in the pool, with low comfort, like character 3 above. The team then takes one only if it's worth that cost, or in place of a forfeit.

Of two bans that tie, one that the other team has some role for comes first.

## Changing a pool in mid-draft
The other team's pool is often a guess. To record a surprise pick, give that team a pool that has the character, in the roles that it might be played in, and then play the pick.

```stet
var red_pool: List<Member> = [
  Member { character: 1, roles: [0] },
  Member { character: 2, roles: [0] },
  Member { character: 4, roles: [1] },
]

var draft = Draft.new(Setup {
  turns: [:pick(:blue), :pick(:red), :pick(:red), :pick(:blue)],
  roles: [[0], [0], [0], [1], [1], [1]],
  red_pool,
})

draft.play(:pick(:blue), 0)

// Red's captain picks 3, which `play` would refuse as :not_in_pool.
red_pool.push(Member { character: 3, roles: [1] })
draft.set_pool(:red, red_pool)
draft.play(:pick(:red), 3)
```

The new pool replaces the old one whole, so keep your own list. `set_pool(:red, none)` puts red on the shared roles. The moves, the lead, the comfort and the other team's pool stay. A change uses no turn, and `undo` doesn't bring the old pool back.

A pick that was forfeited since the last move is open again if the new pool has somebody for it, even if the draft had ended. So change the pool before you record any later move. If the new pool has nobody for the next pick, that's forfeited at once.

A refused change leaves the draft as it was. A pool that the setup would refuse fails with the same `SetupError`, and one that doesn't fit the moves fails with a `PoolError`:

| Reason | What it means | What to do |
|-|-|-|
| `:pick_left_out(c)` | The team has picked c, which isn't in the pool. | Keep c in it, even if its player has been substituted. |
| `:pick_without_role(c)` | The team's picks up to c couldn't all have different roles. | Give one of them another role, or take the pick back. |
| `:forfeit_filled(c)` | The team could have picked c in a turn that it forfeited, and a move has followed. | Take back the moves since that forfeit first. |

## Speed
    stet build bench/main.stet -o tmp/bench && tmp/bench 170 1000

That plays a tournament draft of 10 bans and 10 picks, with 170 characters and 1,000 ms for each turn. On one core of a Xeon server, it examines 5 to 15 million drafts a second. That doesn't count the far larger number that are ruled out in bulk. It looks 8 to 12 turns ahead, and the last 11 turns are exact. Searches that long take up to about 14 MB.

    tmp/bench 170 1000 10

That gives each of the ten players 10 characters, gives both teams comfort, and uses 10 characters up. These are the turns searched in a second, measured for the first nine turns, in bold where they reach the end of the draft:

| Turn | 1 | 2 | 3 | 4 | 5 | 6 | 7 | 8 | 9 |
|-|-|-|-|-|-|-|-|-|-|
| No pools or comfort | 10 | 9 | 9 | 9 | 8 | 12 | 13 | 12 | **12** |
| 10 characters a player | 12 | 11 | 10 | 14 | 14 | 14 | **14** | **13** | **12** |
| 5 characters a player | 12 | 11 | 10 | 14 | 14 | **15** | **14** | **13** | **12** |
| 3 characters a player | 12 | 16 | **18** | 15 | **16** | **15** | **14** | **13** | **12** |

A search goes a whole pick further at a time, and the seventh pick comes after four bans. So a small change in speed can move a depth by five turns, as from 11 to 16.

Where a role could run out, the search also has to show that each team keeps its players. That can take several times as long, which with pools has cost up to one pick of depth. With five characters a player against a team with no pool, the fifth turn is searched 8 turns ahead. The worst case that was found has no pools and only 22 characters, where the first turn is searched 7 or 8 turns ahead.

A pick that's already sure to be forfeited costs about as little as if it weren't in the setup.

    stet build bench/series/main.stet -o tmp/series && tmp/series

That plays five such drafts, with 120 to 170 characters, looking a set 5 to 10 turns ahead until the end is in sight. Its 100 searches take about 0.3 s in all, in 2 MB, and a third longer without AVX-512.

A game is searched fastest if it has at most 192 characters, and no value beyond 16,000 divided by its number of picks (or by 4, if it has fewer). The largest comfort, either way, comes off that 16,000 first. Other games take about twice as long for each draft. A search stays on the caller's thread.

Having few characters doesn't make a long draft quick. The table that merges drafts keeps only its latest 2,048 entries, and a few drafts of 12 turns with 12 to 14 characters take 5 s or more to become exact.

| File in src/ | What it has |
|-|-|
| roster.stet, roles.stet, rows.stet | Bitmasks of characters, the bitset of role assignments, and vector loops |
| game.stet, pool.stet, values.stet | The checked setup, the roles that each team plays, and the partnerships, matchups and comfort as rows |
| board.stet, position.stet | Moves that update the score as they're made and unmade, in the real draft and in the search |
| search.stet, verdict.stet | Alpha-beta that asks whether a target can be reached, and which characters that relies on |
| schedule.stet, meter.stet | What lies ahead of each turn, and the budget |
| memo.stet | The table that merges drafts with the same rosters |
| closing.stet | Up to four last picks, decided without making them |
| plans.stet | Rules out many picks at once, against replies that are named in advance |
| bans.stet, openers.stet, book.stet | A round of bans, in which only those that could change a verdict are tried |
| supply.stet, stocks.stet, shortage.stet | How many players a team can still get, whether it's sure to, and what that means for a verdict |
| lines.stet | A choice's true value, and its expected replies |
| ranking.stet | Deeper and deeper passes, and the ranking |
| advice.stet | Plays the ranked lines out on a real board, and reports them |
| legality.stet, proofs/ | The rules as the claims state them, and the lemmas |

## What's proved
These hold for every setup that `Draft.new` accepts, and after any series of calls. A move is *legal* if its character isn't used up, picked or banned and, for a pick, there's some way to give each of the team's characters a different one of its roles. Those are the roles in the team's latest pool, or the shared ones if it has no pool.

**The draft**
- No character is picked twice or picked after a ban, and each team can always be given different roles.
- No pick is outside its team's pool, and no used-up character is picked or banned.
- `play` accepts every legal move for the next turn, and no other. `legal_choices` has just those characters. A turn goes by on its own only if it's a pick that has no legal move.
- `miss_ban` is accepted just when it names the next turn, and that's a ban. It uses the turn and removes nobody, and the rules below count it as a move.
- `lineup` has the characters that `picks` does, in the same order. It lists a role for one just when some way of giving them different roles gives it that role.
- A refused move changes nothing, and `undo` after `play` or `miss_ban` leaves the draft exactly as it was. `undo` always takes back the last move, along with any turns that went by after it, and never changes a pool.
- `set_pool` never loses, adds or alters a move, and leaves the lead as it was. If it's refused, it changes nothing. Otherwise the team has just the new pool, and the rest of the setup stays. The rules above then hold by that pool for the whole draft, earlier turns included.

**The advice**
- There's at least one choice until the draft is over, whatever the limits.
- Each choice is legal, and so is each of its replies in turn. So none of them is used up or already gone, no pick is outside its team's pool, and each leaves its team assignable. None of the bans among them is missed.
- A choice and its replies cover `turns_searched` turns, and its score is what `lead` would be after those turns. Its `forfeits` is how many players its team would end short, if it then had each available character that fits, in order of their numbers. So no certain forfeit is hidden. That no other order would fill more places is only tested.
- A score is `:exact` just when those turns end the draft. That the choice and its replies are the best play is only tested.
- No pick that's more than `max_turns` turns away is counted, except that the next turn always is.

Past the next turn, those rules are **checked on every call**, and it's the check that's proved. It plays out each choice and its replies on a copy of the draft. If they were illegal, too few or wrongly scored, the advice would come from a shallower search. `turns_searched` would be smaller, just as if time had run out, and nothing else would tell you. No test has seen that happen.

**No panics, and no endless loops**
- `Draft.new`, `play`, `miss_ban`, `undo`, `set_pool`, `advise`, `advise_until` and the five calls that read a draft never panic, given a `choice_count` of at least 1.
- They always end, though that isn't a limit on how long they take. For `advise_until` that isn't proved, but it runs the same search as `advise`. If a bug made the search contradict itself, it could end early, as if time had run out.
- This assumes that memory and the stack don't run out. The search nests a few calls for each turn, and the deepest draft, of 256 turns, is tested.
- The proofs also assume that Stet's own library works, and that a small helper which the claims use, `NarrowRow.at`, always returns.
- Nothing is proved about your own `is_time_up`. The rules for `advise_until` are proved only with the ones that this project passes, such as the benchmark's clock.
- `stet add` warns of 111 guards that could panic and 18 loops that may not end, since it doesn't run these proofs. `stet prove deps` runs them in your project.

## What's only tested
**That the advice is the best,** that the search gets as deep as its limits allow, and that the choices come in order, as many as were asked for, with none listed twice. So it's only tested that an `:exact` score is what the best play gives:
- In games of up to 8 characters, the choices and scores are those of trying every draft, wherever the budget runs out. In larger ones, an exact score is tested to stay the same as the draft is played out.
- In games from 10 characters and 8 turns to 140 characters and 3 turns, the choices, their scores and the order of ties are those of textbook alpha-beta. So they are for each `max_turns` up to 5 in games of 12 characters, and in games of 191, 192, 193 and 256.
- In the games that are compared with every draft or with textbook alpha-beta, each expected reply is a best one.
- In games of 30 to 200 characters with many ties, the scores six turns ahead don't depend on how the game is written down: which team is blue, how the characters are numbered, which way round a pair is listed, or the scale of the values.
- In games of up to 14 characters, each verdict of the search holds by its margin, with only the picks that it says it relies on. src/search.tests keeps the rare games in which a missing check shows.
- With pools, comfort and used-up characters, games of up to 8 characters are compared with every draft, and games of up to 140 with textbook alpha-beta, ties included. The verdicts are checked too. Some of those games have a pool that bans can empty. Games of up to 13 characters are also compared with textbook alpha-beta after changes of pool, and after missed bans.
- Where roles can run out, estimates up to six turns ahead are compared with textbook alpha-beta in games of up to 18 characters, forfeits included. The verdicts are checked too.
- In the five tournament drafts of bench/series, the choices and scores are those that the first, untuned search gave.

**The rest** is compared with a plain model on generated games, or has examples:
- That `lead` is the sum of the setup's partnerships, matchups and comfort. The proofs only tie a score to the package's own tables.
- That `forfeit_lead` is the difference between the two teams' forfeits.
- That `set_pool` accepts every pool that it should.
- Which setups are refused, the reason that's given for a refusal, the roles that it names, and that the lists from `legal_choices`, `picks` and `lineup` are in order, with no repeats.
- That a search stops at its budget, or when its time is up.
- That a draft with certain forfeits is exact within about three times the drafts that it takes with their turns left out.
