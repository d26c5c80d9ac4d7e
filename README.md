# pickban
A Stet package that advises a captain in a team game's draft, where two teams take turns to pick and ban characters. You give it the turn order, the roles that each character can fill, and whole-number values for partnerships and matchups. It returns ranked choices for the next turn, each with a score and the replies that it expects.

Add it with `stet add PATH games/pickban`, where PATH is this folder.

```stet
import games/pickban { Draft, Pair, Setup }

fn main() {
  var draft = Draft.new(Setup {
    turns: [:ban(:red), :pick(:blue), :pick(:red), :pick(:red), :pick(:blue)],
    roles: [[0], [0], [0, 1], [1], [1], [0]],  // Character 2 can fill role 0 or role 1.
    partnerships: [Pair { first: 0, second: 2, value: 10 }],  // Together, 0 and 2 gain 10.
    matchups: [Pair { first: 3, second: 2, value: 4 }],  // 3 beats 2 by 4.
  })

  draft.play(:ban(:red), 5)

  deadline = Clock.monotonic() + 2s
  advice = draft.advise_until(() => Clock.monotonic() >= deadline) else return
  for choice in advice.choices {
    Console.print("{choice.character}: {choice.score}, {choice.replies.map(move => move.character)}")
  }
}
```

| Call | What it does |
|-|-|
| `Draft.new(setup)` | Starts a draft. It takes up to 256 characters, roles from 0 to 7, and values up to 250,000 either way. |
| `play(turn, character)` | Records either captain's move, or fails with the reason that it's illegal. |
| `undo()` | Takes back the last move. |
| `advise_until(is_time_up, choice_count: 5)` | Searches until it reaches the end of the draft, or your function returns true. |
| `advise(max_drafts, choice_count: 5)` | Does the same on a budget of drafts, so that the answer can be repeated. Add `max_turns: n` to count no pick that's more than n turns away. |
| `next_turn()`, `legal_choices()`, `picks(team)`, `lead(team)` | Read the draft as it stands. |

A score is the advised team's partnerships, less the other team's, plus its matchups. It's `:exact` if the search reached the end of the draft. Otherwise it's an `:estimate`, which counts only the picks up to `advice.turns_searched` turns ahead. An estimate favors whoever picked last, so use it to compare choices and not to say who's winning.

A team that has no character left for its open roles forfeits the pick. The adviser ranks that below any score, and reports it in each choice's `forfeit_lead`.

demo/main.stet plays a whole draft with named characters:

    stet build demo/main.stet -o tmp/demo && tmp/demo

## Speed
    stet build bench/main.stet -o tmp/bench && tmp/bench 170 1000

That plays a tournament draft of 10 bans and 10 picks, with 170 characters and 1,000 ms for each turn. On one core of a Xeon server, it examines 5 to 15 million drafts a second. That doesn't count the far larger number that are ruled out in bulk. It looks 8 to 12 turns ahead, and the last 11 turns are exact. Searches that long take up to about 11 MB.

    stet build bench/series/main.stet -o tmp/series && tmp/series

That plays five such drafts, with 120 to 170 characters, looking a set 5 to 10 turns ahead until the end is in sight. Its 100 searches take about 0.3 s in all, in 2 MB, and a third longer without AVX-512.

A game is searched fastest if it has at most 192 characters, and no value beyond 16,000 divided by its number of picks (or by 4, if it has fewer). Other games take about twice as long for each draft. A search stays on the caller's thread.

| File in src/ | What it has |
|-|-|
| roster.stet, roles.stet, rows.stet | Bitmasks of characters, the bitset of role assignments, and vector loops |
| game.stet, values.stet | The checked setup, and its partnerships and matchups as rows |
| board.stet, position.stet | Moves that update the score as they're made and unmade, in the real draft and in the search |
| search.stet, verdict.stet | Alpha-beta that asks whether a target can be reached, and which characters that relies on |
| schedule.stet, meter.stet | What lies ahead of each turn, and the budget |
| memo.stet | The table that merges drafts with the same rosters |
| closing.stet | Up to four last picks, decided without making them |
| plans.stet | Rules out many picks at once, against replies that are named in advance |
| bans.stet, openers.stet, book.stet | A round of bans, in which only those that could change a verdict are tried |
| lines.stet | A choice's true value, and its expected replies |
| advice.stet | Deeper and deeper passes, and the ranking |

## What's proved
- `play` accepts only a character that's still in the pool, and takes that one and no other out of it. A move that it refuses changes nothing.
- Each step of the role bitset is right. It starts with no role filled, a newcomer extends it in exactly the ways that its roles allow, and a role is open exactly when some assignment leaves it free.

## What's only tested
Undo, scoring, the use of that bitset to allow or refuse a pick, and the whole search are compared with a plain model, on generated games.
- In games of up to 256 characters, no suggestion or reply repeats a character, picks a banned one or leaves a team without different roles. Each line leads to its score, and is labeled exact only if it ends the draft.
- In games of up to 8 characters, the choices and scores are those of trying every draft, wherever the budget runs out. In larger ones, an exact score is tested to stay the same as the draft is played out.
- In games from 10 characters and 8 turns to 140 characters and 3 turns, the choices, their scores and the order of ties are those of textbook alpha-beta.
- In the five tournament drafts of bench/series, they're those that the first, untuned search gave.
