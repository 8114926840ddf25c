# Reviews

## 2027-01-09, at 378bf2f

**Tried,** all from callers that aren't committed:

- 3,000 mixers and about 840,000 calls against a separate model written from NOTES.md, with late and repeated reports, other ids, unavailable actions, changing half-lives and the ends of an Int's range. Game values were compared with brute force up to 4 by 4. No answer or refusal differed.
- A million actions, 2 million pending choices, odd texts and lists as actions, and a claim about a caller's own type of action. All worked.
- README.md's example, its table of half-lives and its figures for answering a change. All hold.
- `exploitability` on 16 games with a pattern, at 300 by 300 in three orders, on a few at 1,000 by 1,000, and on 100 narrow tables. No panic, but see the bug.

### Bug: `exploitability` takes minutes on a simple game if its actions are listed from low to high

- **Input.** Each side bids from 0 to n - 1. The higher bid wins 1, unless it's higher by exactly 1, when it loses 2. So with `d` as our bid less theirs, the table holds 0 if `d` is 0, -2 if it's 1, 2 if it's -1, and otherwise the sign of `d`. Call `exploitability(table)` on a new mixer of those bids.
- **Right answer.** A `game_value` of 0, since the game is symmetric, within seconds. Best play mixes only three bids, and the same game in another order is solved at once.
- **What it did.** The value was 0 whenever it finished, but the built program took:

| n | Rows and columns from low to high | From high to low |
|-|-|-|
| 300 | 5.6 s | 0.03 s |
| 600 | 101 s | 0.11 s |
| 1,000 | Stopped, unfinished, after 7 minutes | 0.31 s (3.9 s if shuffled) |

Other games do the same at 1,000 by 1,000. "The higher number wins 1, but the lowest beats the highest" took 106 s from low to high, and 0.19 s from high to low. A payoff of `-|i - j|` took 25 s in order, and 0.19 s shuffled.

### Gaps, for the owner to decide

Each follows from the rules or the types as they're written, and each was seen.

1. **With a half-life and a floor of 0, a mixer keeps going back to actions that it knows are bad.** README.md says that a floor of 0 is fine with `report_all`, and doesn't warn of this. Three actions always paid 1, 0 and -1,000,000, and every payoff was reported. In rounds 1,000,000 to 2,000,000, a mixer without a half-life played only the best. With a half-life of 10, 100 and 1,000, it played the worst 910, 81 and 9 times, and the middle one 184,387, 141,090 and 99,467 times. With a floor of 1 share, those fell to 2 and about 1,260.
2. **A floor or a roll out of range panics, where other bad input is refused.** A floor of -1 or 1,000,001, or a roll of -1 or 1,000,000, panics in the caller. A floor of 500,001 with two actions is refused with `:floor_too_high`.
3. **With lone payoffs and a floor of 0, the best action can be shut out.** With three actions that always paid 0, 1 and 100, the best was never played in 100,000 rounds, in 17 of 100 runs. README.md warns of it.
4. **Two mixers with the same id mix up their payoffs.** One counted the other's without a word, and then refused its own as `:not_pending`. README.md warns of it.
5. **Without a half-life, one wild lone payoff misleads for long.** After a first payoff of 100,000, with the rest 99 or 101 and a floor of 25,000, the worse action was still favored after 20,000 rounds in 31 of 100 runs. README.md warns of it.
6. **Without a half-life, large payoffs at last stop the learning.** With payoffs of 10^12 and 0, a report was refused with `:regret_too_large` after about 9.2 million rounds, and its choice stayed pending. NOTES.md warns of it.

## 2027-01-09, second review, at 50789c6

**No new bug was found.** The one above is still open (7.6 s at 300 by 300).

**Tried,** where the first review didn't look, all from callers that aren't committed:

- The solver on 3,000 tables built from a known value, with many ties, copied actions and payoffs near the ends of an Int's range. Every value was right.
- Its speed on 1,000 tables with up to 5 actions on one side and about 20,000 on the other, 100 wide ones built around a table that cycles, 1,960 at 40 by 40 with stakes that double, and 8 at 1,000 by 1,000 that are full of ties and need no mixing. Each took under a second. Colonel Blotto with 30 troops on 3 fields (496 by 496) took 170 s, which README.md's figures allow.
- The same 120,000 random steps built natively, as JavaScript, and with the package from before `set_half_life`. All three printed the same, and the benchmark's times differ from that older version's by no more than noise.
- 65,536 actions of each of 12 kinds, such as optionals, decimals, big integers, trees and Ints that differ only in their high bits. None was slow.
- 2,000 tasks sharing a mixer, with each choice reported by two tasks at once. Exactly one report of each was accepted.
- README.md's example, added to a new program and released.
- Whole matches in which two rules meet, which gave the gaps below.

### More gaps, for the owner to decide

Each follows from the rules or the types as they're written, and each was seen. No page warns of what happens in 7, 8, 10 or 12.

7. **While its best action is unavailable, a mixer can play the others evenly, however much it knows about them.** Three actions always paid 100, 10 and -50, and the first was unavailable in every tenth round. In those rounds, from round 100,000 to 200,000, it chose the -50 half the time, and earned -20 a round where 10 was sure. `current_odds` gave 500,000 shares to each, with regrets of -15.6 and -27.6 million. It was the same with lone payoffs, with a half-life of 1,000, and in every second or 100th round. NOTES.md has the rule (with no positive regret, the available actions share evenly), but the pages' warnings are only about the average.
8. **With a floor, one very bad action keeps the mixer from telling the good ones apart.** Three actions always paid 10, 0 and -1,000, with the floor that README.md suggests (16,666). After a million rounds, the one that pays 0 still had 335,276 shares, and kept about as many with lone payoffs or a half-life. It had 477,412 if the third paid -10,000, and only the floor if it paid -10. Regret is measured against odds that include the floor, so the second action's keeps growing too.
9. **With a half-life, an action whose losses come later than its wins looks better than it is.** One action paid 0 at once. The other, at even chances, paid 10 at once or -15 after 1,000 rounds, and so loses 2.5 a round. With lone payoffs, a floor of 25,000 and a half-life of 1,000, the loser was favored after 200,000 rounds in 20 of 20 runs, with 91% of the average. It had 15% if the delay was 250, and 4% without a half-life. README.md says to keep the half-life well above the delay, but only warns of learning less, and not of learning the wrong action.
10. **Lone payoffs that drift together hide which action is better.** One of two actions always paid 1 more, and both rose by 1 every 10 rounds. With a floor of 25,000, the average favored the worse one after 20,000 rounds in 40 of 100 runs, and in 36 with a half-life of 1,000. Without the drift it never did.
11. **Rounds with an action left out spoil the average for the full game too.** In rock, paper, scissors where rock's win counts double, rock was unavailable in every second round, and the rival kept a mixer for each kind of round. After a million rounds with full reports, the `loss` was 0.133 without rock, and 0.326 with it, where even odds lose 0.333. NOTES.md warns only of the smaller game.
12. **A mixer can't be saved, so a restart loses what it learned.** `json.encode(mixer)` doesn't compile, and no call makes a mixer from saved regrets. A caller would have to keep every call and replay them.
13. **Choices that are never settled are kept for good, even with a half-life.** A million of them, with 100 actions, took 1 GB. README.md warns of it.
