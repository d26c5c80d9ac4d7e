# pickban
A Stet package that advises a captain in a team game's draft, where two teams take turns to pick and ban characters. You give it the turn order, the roles that each character can fill, and whole-number values for partnerships and matchups. It returns ranked choices for the next turn, each with a score and the replies that it expects.

Add it with `stet add PATH games/pickban`, where PATH is this folder.

```stet
import games/pickban { Draft, Pair, Setup }

fn main() {
  var draft = Draft.new(Setup {
    turns: [:ban(:red), :pick(:blue), :pick(:red), :pick(:red), :pick(:blue)],
    roles: [[0], [0], [0, 1], [1], [1], [0]],  // Character 2 can fill role 0 or role 1.
    partnerships: [Pair { first: 0, second: 2, value: 10 }],  // Together, 0 and 2 gain 10.
    matchups: [Pair { first: 3, second: 2, value: 4 }],  // 3 beats 2 by 4.
  })

  draft.play(:ban(:red), 5)

  deadline = Clock.monotonic() + 2s
  advice = draft.advise_until(() => Clock.monotonic() >= deadline) else return
  for choice in advice.choices {
    Console.print("{choice.character}: {choice.score}, {choice.replies.map(move => move.character)}")
  }
}
```

| Call | What it does |
|-|-|
| `Draft.new(setup)` | Starts a draft. It takes up to 256 characters, roles from 0 to 7, and values up to 250,000 either way. |
| `play(turn, character)` | Records either captain's move, or fails with the reason that it's illegal. |
| `undo()` | Takes back the last move. |
| `advise_until(is_time_up, choice_count: 5)` | Searches until it reaches the end of the draft, or your function returns true. |
| `advise(max_drafts, choice_count: 5)` | Does the same on a budget of drafts, so that the answer can be repeated. Add `max_turns: n` to count no pick that's more than n turns away. |
| `next_turn()`, `legal_choices()`, `picks(team)`, `lead(team)` | Read the draft as it stands. |

`choice_count` has to be at least 1, or your call panics. Check a number from outside with `ChoiceCount.of(n)`.

A score is the advised team's partnerships, less the other team's, plus its matchups. It's `:exact` if the search reached the end of the draft. Otherwise it's an `:estimate`, which counts only the picks up to `advice.turns_searched` turns ahead. An estimate favors whoever picked last, so use it to compare choices and not to say who's winning.

A team that has no character left for its open roles forfeits the pick. Each choice's `forfeits` says how many players the advised team would be short, and its `forfeit_lead` says how many more the other team would be. Choices are ranked by `forfeit_lead`, and then by score. So the best one may leave both teams equally short. An estimate sees no forfeit past `turns_searched`, so early in a draft it may pass over the last character for a role.

demo/main.stet plays a whole draft with named characters:

    stet build demo/main.stet -o tmp/demo && tmp/demo

## Speed
    stet build bench/main.stet -o tmp/bench && tmp/bench 170 1000

That plays a tournament draft of 10 bans and 10 picks, with 170 characters and 1,000 ms for each turn. On one core of a Xeon server, it examines 5 to 15 million drafts a second. That doesn't count the far larger number that are ruled out in bulk. It looks 8 to 12 turns ahead, and the last 11 turns are exact. Searches that long take up to about 11 MB.

    stet build bench/series/main.stet -o tmp/series && tmp/series

That plays five such drafts, with 120 to 170 characters, looking a set 5 to 10 turns ahead until the end is in sight. Its 100 searches take about 0.3 s in all, in 2 MB, and a third longer without AVX-512.

A game is searched fastest if it has at most 192 characters, and no value beyond 16,000 divided by its number of picks (or by 4, if it has fewer). Other games take about twice as long for each draft. A search stays on the caller's thread.

A small pool doesn't make a long draft quick. The table that merges drafts keeps only its latest 2,048 entries, and a few drafts of 12 turns with 12 to 14 characters take 5 s or more to become exact.

| File in src/ | What it has |
|-|-|
| roster.stet, roles.stet, rows.stet | Bitmasks of characters, the bitset of role assignments, and vector loops |
| game.stet, values.stet | The checked setup, and its partnerships and matchups as rows |
| board.stet, position.stet | Moves that update the score as they're made and unmade, in the real draft and in the search |
| search.stet, verdict.stet | Alpha-beta that asks whether a target can be reached, and which characters that relies on |
| schedule.stet, meter.stet | What lies ahead of each turn, and the budget |
| memo.stet | The table that merges drafts with the same rosters |
| closing.stet | Up to four last picks, decided without making them |
| plans.stet | Rules out many picks at once, against replies that are named in advance |
| bans.stet, openers.stet, book.stet | A round of bans, in which only those that could change a verdict are tried |
| lines.stet | A choice's true value, and its expected replies |
| ranking.stet | Deeper and deeper passes, and the ranking |
| advice.stet | Plays the ranked lines out on a real board, and reports them |
| legality.stet, proofs/ | The rules as the claims state them, and the lemmas |

## What's proved
These hold for every setup that `Draft.new` accepts, and after any series of calls. A move is *legal* if nobody has picked or banned its character and, for a pick, there's some way to give each of the team's characters a different one of the roles that the setup lists for it.

**The draft**
- No character is picked twice or picked after a ban, and each team can always be given different roles.
- `play` accepts every legal move for the next turn, and no other. `legal_choices` has just those characters. A turn goes by only if it has no legal move.
- A refused move changes nothing, and `undo` after `play` leaves the draft exactly as it was. `undo` always takes back the last move, along with any turns that went by after it.

**The advice**
- There's at least one choice until the draft is over, whatever the limits.
- Each choice is legal, and so is each of its replies in turn. So none of them is already gone, and each leaves its team assignable.
- A choice and its replies cover `turns_searched` turns, and its score is what `lead` would be after those turns. Its `forfeits` is how many players its team is short by then.
- A score is `:exact` just when those turns end the draft. Any turns past the search's horizon are bans.
- `max_turns` is never exceeded by a pick, apart from the next turn itself.

For anything deeper than the next turn, those hold because the search's lines are **checked on every call**, and it's the check that's proved. Each line is played out on a real board. If one were illegal, short or wrongly scored, the advice would come from a shallower pass. `turns_searched` would be smaller, just as if time had run out, and nothing else would tell you. No test has seen that happen.

**No panics, and no endless loops**
- `Draft.new`, `play`, `undo`, `advise`, `advise_until` and the four calls that read a draft never panic, given a `choice_count` of at least 1.
- They always end, though that isn't a limit on how long they take. For `advise_until` it's proved only through `advise`, which runs the same search without a clock.
- This assumes that memory and the stack don't run out. The search nests a few calls for each turn, and the deepest draft, of 256 turns, is tested.
- The prover also takes it on trust that Stet's own library works, and that reading a narrow row inside a claim returns.
- It doesn't cover what your own `is_time_up` does. The claims on `advise_until` are proved for the functions that this project passes, such as the benchmark's clock.
- `stet add` still counts 85 guards and 16 loops, since it doesn't run these proofs. They're the ones that the proofs rule out, and `stet prove deps` checks that in your project.
- One loop ends only because it gives up the pass if a verdict contradicts itself.

## What's only tested
**That the advice is the best,** that the search gets as deep as its limits allow, and that the choices come in order, as many as were asked for, with none listed twice. So it's only tested that an `:exact` score is what the best play gives:
- In games of up to 8 characters, the choices and scores are those of trying every draft, wherever the budget runs out. In larger ones, an exact score is tested to stay the same as the draft is played out.
- In games from 10 characters and 8 turns to 140 characters and 3 turns, the choices, their scores and the order of ties are those of textbook alpha-beta. So they are for each `max_turns` up to 5 in games of 12 characters, and in games of 191, 192, 193 and 256.
- In the games that are compared with every draft or with textbook alpha-beta, each expected reply is a best one.
- In games of 30 to 200 characters with many ties, the scores six turns ahead don't depend on how the game is written down: which team is blue, how the characters are numbered, which way round a pair is listed, or the scale of the values.
- In games of up to 14 characters, each verdict of the search holds by its margin, with only the picks that it says it relies on. src/search.tests keeps the rare games in which a missing check shows.
- In the five tournament drafts of bench/series, the choices and scores are those that the first, untuned search gave.

**The rest** is compared with a plain model on generated games, or has examples:
- That `lead` is the sum of the setup's partnerships and matchups. The proofs only tie a score to the package's own tables.
- That `forfeit_lead` is the difference between the two teams' forfeits.
- Which setups are refused, the reason that's given for a refusal, and the order of the lists that `legal_choices` and `picks` return.
- That a search stops at its budget, or when its time is up.
