# Reviews

## 2027-01-09, at 378bf2f

**Tried,** all from callers that aren't committed:

- 3,000 mixers and about 840,000 calls against a separate model written from NOTES.md, with late and repeated reports, other ids, unavailable actions, changing half-lives and the ends of an Int's range. Game values were compared with brute force up to 4 by 4. No answer or refusal differed.
- A million actions, 2 million pending choices, odd texts and lists as actions, and a claim about a caller's own type of action. All worked.
- README.md's example, its table of half-lives and its figures for answering a change. All hold.
- `exploitability` on 16 games with a pattern, at 300 by 300 in three orders, on a few at 1,000 by 1,000, and on 100 narrow tables. No panic, but see the bug.

### Bug: `exploitability` takes minutes on a simple game if its actions are listed from low to high

- **Input.** Each side bids from 0 to n - 1. The higher bid wins 1, unless it's higher by exactly 1, when it loses 2. So with `d` as our bid less theirs, the table holds 0 if `d` is 0, -2 if it's 1, 2 if it's -1, and otherwise the sign of `d`. Call `exploitability(table)` on a new mixer of those bids.
- **Right answer.** A `game_value` of 0, since the game is symmetric, within seconds. Best play mixes only three bids, and the same game in another order is solved at once.
- **What it did.** The value was 0 whenever it finished, but the built program took:

| n | Rows and columns from low to high | From high to low |
|-|-|-|
| 300 | 5.6 s | 0.03 s |
| 600 | 101 s | 0.11 s |
| 1,000 | Stopped, unfinished, after 7 minutes | 0.31 s (3.9 s if shuffled) |

Other games do the same at 1,000 by 1,000. "The higher number wins 1, but the lowest beats the highest" took 106 s from low to high, and 0.19 s from high to low. A payoff of `-|i - j|` took 25 s in order, and 0.19 s shuffled.

### Gaps, for the owner to decide

Each follows from the rules or the types as they're written, and each was seen.

1. **With a half-life and a floor of 0, a mixer keeps going back to actions that it knows are bad.** README.md says that a floor of 0 is fine with `report_all`, and doesn't warn of this. Three actions always paid 1, 0 and -1,000,000, and every payoff was reported. In rounds 1,000,000 to 2,000,000, a mixer without a half-life played only the best. With a half-life of 10, 100 and 1,000, it played the worst 910, 81 and 9 times, and the middle one 184,387, 141,090 and 99,467 times. With a floor of 1 share, those fell to 2 and about 1,260.
2. **A floor or a roll out of range panics, where other bad input is refused.** A floor of -1 or 1,000,001, or a roll of -1 or 1,000,000, panics in the caller. A floor of 500,001 with two actions is refused with `:floor_too_high`.
3. **With lone payoffs and a floor of 0, the best action can be shut out.** With three actions that always paid 0, 1 and 100, the best was never played in 100,000 rounds, in 17 of 100 runs. README.md warns of it.
4. **Two mixers with the same id mix up their payoffs.** One counted the other's without a word, and then refused its own as `:not_pending`. README.md warns of it.
5. **Without a half-life, one wild lone payoff misleads for long.** After a first payoff of 100,000, with the rest 99 or 101 and a floor of 25,000, the worse action was still favored after 20,000 rounds in 31 of 100 runs. README.md warns of it.
6. **Without a half-life, large payoffs at last stop the learning.** With payoffs of 10^12 and 0, a report was refused with `:regret_too_large` after about 9.2 million rounds, and its choice stayed pending. NOTES.md warns of it.
