# pickban
Before many team games, two captains take turns to pick and ban characters. This Stet package tells a captain what to choose next. You give it the turn order, the roles that each character can fill, and what characters are worth beside and against each other. It searches the rest of the draft, and returns the best choices, each with a score and the replies that it expects.

A character that's picked or banned is gone for both teams. Each of a team's picks needs a different role, and one that can fill several is never tied to any of them.

## Getting advice
Add the package with `stet add PATH games/pickban`, where PATH is this folder. Characters are numbered from 0, in the order of `roles`. This program records red's ban, and asks what blue should pick.

```stet
import games/pickban { Draft, Pair, Setup }

fn main() {
  var draft = Draft.new(Setup {
    turns: [:ban(:red), :pick(:blue), :pick(:red), :pick(:red), :pick(:blue)],
    roles: [[0], [0], [0, 1], [1], [1], [0]],  // Character 2 can fill role 0 or role 1.
    partnerships: [Pair { first: 0, second: 2, value: 10 }],  // Together, 0 and 2 gain 10.
    matchups: [Pair { first: 3, second: 2, value: 4 }],  // 3 beats 2 by 4.
  })

  draft.play(:ban(:red), 5)

  deadline = Clock.monotonic() + 2s
  advice = draft.advise_until(() => Clock.monotonic() >= deadline) else return
  for choice in advice.choices {
    replies = choice.replies.map(move => "{move.turn} {move.character}").join(", ")
    Console.print("{choice.character} scores {choice.score}, after {replies}")
  }
}
```

It prints the best choice first:

```text
0 scores exact(0), after pick(red) 2, pick(red) 3, pick(blue) 4
2 scores exact(-4), after pick(red) 3, pick(red) 0, pick(blue) 1
3 scores exact(-6), after pick(red) 0, pick(red) 2, pick(blue) 1
1 scores exact(-6), after pick(red) 0, pick(red) 2, pick(blue) 3
4 scores exact(-10), after pick(red) 0, pick(red) 2, pick(blue) 1
```

A score is the advised team's partnerships and comfort, less the other team's, plus its matchups. It's `:exact` if the search reached the end of the draft. Otherwise it's an `:estimate`, which counts only the picks up to `advice.turns_searched` turns ahead. An estimate favors whoever picked last, so use it to compare choices and not to say who's winning.

| Call | What it does |
|-|-|
| `Draft.new(setup)` | It starts a draft, or fails with a `SetupError`. |
| `play(turn, character)` | It records either captain's move, or fails with the reason that it's illegal. |
| `miss_ban(turn)` | It records that a captain let its ban lapse. That's a move, which uses the turn and removes nobody. The adviser never suggests or expects one. |
| `undo()` | It takes back the last move, and returns `:character(c)`, `:missed_ban`, or none if there's no move. |
| `set_pool(team, pool)` | It gives a team a new pool, or fails with the reason that it doesn't fit. |
| `advise_until(is_time_up, choice_count: 5)` | It searches until it reaches the end of the draft, or your function returns true. It returns none if the draft is over. |
| `advise(max_drafts, choice_count: 5)` | It does the same on a budget of drafts, so that the answer can be repeated. Add `max_turns: n` to count no pick that's more than n turns away. |
| `next_turn()`, `legal_choices()`, `picks(team)`, `lead(team)` | They read the draft as it stands. |
| `lineup(team)` | It gives a team's picks in order of their numbers, each with the roles that it can still take. |

For a longer example, `stet run demo/main.stet` plays two whole drafts with named characters.

### Pools, comfort and used-up characters
A Setup may also describe the two real teams, with any of these fields.

| Field | What it says |
|-|-|
| `blue_pool`, `red_pool` | The team picks only these characters, and by these roles alone, as in `[Member { character: 2, roles: [0, 1] }]`. One that's listed twice has the roles of both entries. A team with no pool uses the shared `roles`, and an empty pool has nobody in it. A captain may ban outside either pool. |
| `blue_comfort`, `red_comfort` | The team gains this much by picking a character, in whatever role, as in `[Comfort { character: 2, value: 30 }]`. It's 0 if it isn't listed. |
| `used_up` | Nobody may pick or ban these characters, even if a pool has them. |

To give a character's own strength, add it to both teams' comfort, and list each total once. To give a player's fallbacks, put them in the pool with low comfort.

The other team's pool is often a guess, so `set_pool` can replace a pool at any point. To record a surprise pick, give that team a pool that has the character, and then play the pick. The new pool replaces the old one whole, and `none` puts the team on the shared roles. A change uses no turn, and `undo` doesn't bring the old pool back.

A pool that the setup would refuse fails with the same `SetupError`, and one that doesn't fit the moves fails with a `PoolError`.

| Reason | What it means | What to do |
|-|-|-|
| `:pick_left_out(c)` | The team has picked c, which isn't in the pool. | Keep c in it, even if its player has been substituted. |
| `:pick_without_role(c)` | The team's picks up to c couldn't all have different roles. | Give one of them another role, or take the pick back. |
| `:forfeit_filled(c)` | The team could have picked c in a turn that it forfeited, and a move has followed. | Take back the moves since that forfeit first. |

### Forfeits
A team that has no character left for its open roles forfeits the pick, and the draft goes on. Until the next move, a new pool can give it that pick back, even if the draft had ended.

Each choice's `forfeits` says how many players the advised team would end short, and its `forfeit_lead` says how many more the other team would. Choices are ranked by `forfeit_lead`, and then by score, so the best one may leave both teams equally short.

A forfeit counts as soon as it's certain, even if its turn is past `turns_searched`. It's certain if, after the choice and its replies, the team would end short even with every available character that it plays. **An estimate doesn't count a forfeit that the other team could still force later.** So a shallow search may pass over the last character for a role, or leave both teams counting on the same one.

### Limits
A game may have up to 256 characters, roles from 0 to 7, and values and comfort up to 250,000 either way. A team with more picks than roles that it can fill is refused with `:more_picks_than_roles(team, roles)`, which lists the roles that it has nobody for. For a team with two tanks, use two roles and give each tank both.

`choice_count` has to be at least 1, or your call panics. Check a number from outside with `ChoiceCount.of(n)`.

### Speed
A search stays on the caller's thread, and one that lasts a second takes up to about 14 MB. On one core of a Xeon server, it examines 5 to 15 million drafts a second, and rules out far more in bulk.

This table shows how many turns ahead it looks in a second, in a draft of 10 bans and 10 picks with 170 characters. Bold numbers reach the end of the draft, as all later turns do. A search goes a whole pick further at a time, so a small change in speed can move a depth by five turns.

| Turn | 1 | 2 | 3 | 4 | 5 | 6 | 7 | 8 | 9 |
|-|-|-|-|-|-|-|-|-|-|
| No pools or comfort | 10 | 9 | 9 | 9 | 8 | 12 | 13 | 12 | **12** |
| 10 characters a player | 12 | 11 | 10 | 14 | 14 | 14 | **14** | **13** | **12** |
| 5 characters a player | 12 | 11 | 10 | 14 | 14 | **15** | **14** | **13** | **12** |
| 3 characters a player | 12 | 16 | **18** | 15 | **16** | **15** | **14** | **13** | **12** |

Some games are slower:
- Where a role could run out, a search can take several times as long. With five characters a player against a team with no pool, the fifth turn is searched 8 turns ahead. With no pools and only 22 characters, the first is searched 7 or 8. A pick that's already sure to be forfeited costs little.
- Each draft takes about twice as long if there are over 192 characters, or a pair's value is large. The limit is 16,000 less the largest comfort, divided by the number of picks (or by 4, if there are fewer).
- Having few characters doesn't make a long draft quick. A few drafts of 12 turns with 12 to 14 characters take 5 s or more to become exact.

## What's proved
These rules hold for every setup that `Draft.new` accepts, and after any series of calls. A move is *legal* if its character isn't used up, picked or banned and, for a pick, the team's characters can all be given different roles by its latest pool, or by the shared roles if it has none.

**The draft keeps to the rules.**
- No character is picked twice or picked after a ban, and no used-up character is picked or banned. No pick is outside its team's pool, and each team can always be given different roles.
- `play` accepts every legal move for the next turn and no other, and `legal_choices` has just those characters. `miss_ban` is accepted just when it names the next turn, and that's a ban. A turn goes by on its own only if it's a pick that has no legal move.
- `lineup` lists a role for a pick just when some way of giving the picks different roles gives it that one.
- A refused call changes nothing. `undo` takes back the last move and any forfeits after it, and straight after a move it leaves the draft exactly as it was.
- `set_pool` changes only that team's pool and the forfeits since the last move. It never loses, adds or alters a move, and it leaves the lead as it was.

**The advice is honest.**
- There's at least one choice until the draft is over, whatever the limits.
- Each choice is legal, and so is each of its replies in turn. None of them is a missed ban.
- They cover `turns_searched` turns, and the score is what `lead` would be after those. It's `:exact` just when they end the draft.
- `forfeits` is how many players the team would end short, if it then had each available character that fits, in order of their numbers. So no certain forfeit is hidden.
- No pick that's more than `max_turns` turns away is counted, except that the next turn always is.

Past the next turn, the advice's rules are **checked on every call**, and it's the check that's proved. If a bug spoiled a choice or its replies, the advice would come from a shallower search, as if time had run out. No test has seen that happen.

**No call panics,** given a `choice_count` of at least 1, and every call but `advise_until` is proved to end. That one runs the same search as `advise`. Its rules are proved only with this project's own `is_time_up` functions, and nothing is proved about yours.

The proofs assume that memory and the stack don't run out, that Stet's library works, and that one small helper, `NarrowRow.at`, returns. `stet add` warns of guards that could panic and loops that may not end, since it doesn't run the proofs. `stet prove deps` runs them in your project.

## What's only tested
**It's only tested that the advice is the best,** even when a score is `:exact`. The choices, their order, their scores and their replies are compared with trying every draft in small games, and with textbook alpha-beta in larger ones. Among those are games with pools, comfort, changes of pool, missed bans and roles that run out. At full size, the scores are tested to hold as a draft is played out, and to match those of the first, untuned search.

These are only tested too:
- `lead` is the sum of the setup's partnerships, matchups and comfort. The proofs only tie a score to the package's own tables.
- A choice reports no more forfeits than are certain, and `forfeit_lead` is the difference between the two teams' forfeits.
- A search gets as deep as its limits allow, stops at its budget or its time, and gives as many different choices as were asked for.
- The right setups and pools are accepted, and each refusal gives the right reason.
- The lists from `legal_choices`, `picks` and `lineup` are in order, with no repeats.
- The deepest draft, of 256 turns, fits on the stack.
