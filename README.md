# regret

This Stet package is for a decision that you make again and again, against a rival who learns your habits, such as a game opponent or a competing trader. Any fixed choice would be exploited, so you need to mix your actions.

A `Mixer` works out the odds for you. It keeps each action's *regret*, which is the gain that you missed by not playing it, and favors the actions in proportion to that. You list the actions, supply the random numbers and report the payoffs.

## A first program

In an empty folder, run these commands, where DIR is the folder that holds this file:

```sh
stet new . tool empty
stet add DIR games/regret
```

Replace src/main.stet with this program, which plays rock, paper, scissors:

```stet
import clock
import games/regret { Mixer, total_shares }
import random

type Hand = rock | paper | scissors

// What we're paid, with a row for each of our hands and a column for each of the rival's.
const payoffs: List<List<Int>> = [[0, -1, 1], [1, 0, -1], [-1, 1, 0]]

fn main() {
  // Use a seed that the rival can't guess.
  var rng = random.new(Random.below(Int.max_value()))

  // The floors add up to 5% of the odds, and each run gets a new id.
  var mixer = Mixer<Hand>.new(Hand.all, floor: 16_666, id: clock.random_id(Int.max_value()))

  var rival = Hand.rock
  for _ in 0..100_000 {
    choice = mixer.choose(rng.below(total_shares))
    mixer.report_payoff(choice, payoffs[Int(choice.action)][Int(rival)])

    // This rival plays whatever beats our last hand.
    rival = Hand.all[(Int(choice.action) + 1) % 3]
  }

  Console.print("average odds: {mixer.average_odds()}")
  Console.print("a best reply would cost us {mixer.exploitability(payoffs).loss} a round")
}
```

Then `stet run` prints something like this:

```text
average odds: [332587, 334785, 332628]
a best reply would cost us 0.002198 a round
```

Odds are whole-number *shares* that add up to 1,000,000, so each hand has about a third, which is the best play. The second line says how little we'd lose to a rival who knew those odds. In demo/main.stet, two mixers learn from each other.

## What to start with

**The report.** If you can tell what every action would have paid, use `report_all`, which learns much faster. Otherwise use `report_payoff`. That takes a *lone* payoff, and measures it from a *baseline*, the mean of the earlier ones.

**The floor.** This is the number of shares that each available action always gets. With `report_all`, use 0. With `report_payoff`, split 50,000 shares among the actions.

**The half-life.** Leave it out if the game and the rival stay the same. If they may change, pick about as many rounds as you can afford to lose after a change, as in `Mixer<Hand>.new(Hand.all, floor, id, half_life: 1000)`. Each time that many choices have been made, a *halving* makes the past count half as much. After 100,000 rounds of rock, a mixer with full reports needs 50,000 rounds to answer scissors, but only 500 with a half-life of 1,000.

A shorter half-life reacts sooner, but its recent play is easier to exploit. These are payoffs a round in rock, paper, scissors with full reports, from bench/half_life.stet, which also tries lone payoffs. The losses come after a match with a steady learner, in which rock's win counts double:

| Half-life | Won from a rival who changes every 5,000 rounds | Loss of the recent odds to a best reply |
|-|-|-|
| 10 | 0.998 | 0.591 |
| 100 | 0.976 | 0.323 |
| 1,000 | 0.771 | 0.058 |
| 10,000 | 0.266 | 0.014 |
| None | 0.113 | 0.004 |

Use the average odds while the game stays the same, and the recent odds once it has changed.

## The calls

Every list is in the order of the actions. A payoff is any Int, and more is better.

| Call | What it does |
|-|-|
| `Mixer<Action>.new(actions, floor, id, half_life)` | Makes a mixer with no regret. The id is any Int, and the half-life is optional. You can read each back, as in `mixer.half_life`. |
| `choose(roll)` | Draws an action, given a random number from 0 to 999,999. It returns a `Choice`, whose `action` is the one to play, and whose `mixer_id` is the mixer's id. |
| `report_all(choice, payoffs)`, `report_payoff(choice, payoff)` | Learns from a choice. Reports may come late, and in any order. |
| `abandon(choice)` | Stops waiting for a choice's payoff. |
| `set_half_life(half_life)` | Sets the half-life at any time, to any Int from 1 up, even if there was none. |
| `current_odds()` | Returns the odds for the next choice. |
| `average_odds()`, `recent_odds()` | Returns the average over the choices so far. In the recent odds, old choices fade. |
| `regrets()`, `pending_count()` | Returns each action's regret, or how many choices await a payoff. |
| `worst_case(table)` | Finds the rival's best reply to the average odds, and what we earn against it. The table holds our payoffs, and the rival is taken to do whatever hurts us most. |
| `exploitability(table)` | Also finds the `game_value` that the best possible odds are sure of, and the `loss` by which ours fall short. |

You can leave actions out of a choice, the odds or a table's game, as in `mixer.choose(roll, unavailable: [:rock])`. The last two calls judge the recent odds if you pass `judged: :recent`. Regrets and earnings are `Amount`s, which print, and have `millionths` and `to_float()`. A refused call fails with a `Problem`, and core/problem.stet lists those. NOTES.md has the finer rules and the exact roundings.

## Limits

**Running a mixer**

- A floor outside 0 to 1,000,000, or a roll outside 0 to 999,999, **panics** in your code. Check any that comes from outside your program.
- The rolls have to be uniform, and hidden from the rival.
- A mixer can't be saved, so a restart loses what it learned.
- Give each mixer an id of its own, and a new one after a restart. A mixer refuses a choice with another id. But two with the same id, such as a mixer and its copy, may count each other's payoffs at the wrong odds. Draw the id at random, or take it from a counter that's saved before it's used. A constant or a number from a fixed seed comes back after a restart, so it only suits a mixer whose choices never outlive it.
- A pending choice never expires, and takes memory until you report or abandon it.
- A regret has to stay within the range of an Int, and a report that would take it further is refused. Without a half-life, an action that's worse by 10^12 a round gets there in 9 million rounds.

**What it learns**

- The average only becomes hard to exploit if the rival adapts well, as another mixer does. The mixer punishes a rival's habit, and its average is then exploitable too.
- One set of regrets and one average serve all rounds, whichever actions are available. So play can be predictable while an action is left out, and such rounds can spoil the average for the full game as well as the smaller one. If the rival adapts to that, keep a mixer for each set of available actions.
- With lone payoffs and a floor of 0, an action that starts badly may never be tried again.
- Without a half-life, one wild lone payoff stays in the baseline, and can mislead for long. After a payoff of 100,000, with the rest near 100, the worse action was still favored 20,000 rounds later in almost half of the runs. A half-life of 1,000 cured that.
- Lone payoffs that drift together can hide the better action, even with a half-life. When one action always paid 1 more, and both rose by 1 every 10 rounds, the average favored the worse one after 20,000 rounds in about 40 of 100 runs.

**Half-lives**

- A late report fades with each halving since its choice, so a payoff of 1 that's 20 half-lives late teaches nothing. Pick a half-life of at least 10 times the longest delay, counted in choices, or 100 times if the actions are close. That matters more than reacting quickly.
- Unequal delays can teach the wrong action, since a late loss fades more than a prompt win. In bench/late_losses.stet, a bet wins 10 at once or, as often, loses 15 after 1,000 rounds. It gets 92% of the average with a half-life of 1,000, and 4% with one of 10,000. If it loses only 11, it still gets 45% with the longer one.
- If you set a half-life in mid-play, the regret from before takes several half-lives to fade. After 100,000 rounds of rock, a new half-life of 100 answers scissors in about 800 rounds. Had it been set from the start, it would take 50.
- A half-life can't be taken away, but `Int.max_value()` stops any more fading.

**Speed**

- A round takes about 0.1 µs with 3 actions, and 1.3 µs with 100. `worst_case` only reads its table once.
- `exploitability` solves the game exactly. That's usually quick if one side has few actions, or if best play mixes only a few. Each game of 1,000 by 1,000 in bench/number_games.stet takes about 0.1 s.
- A large game that needs wide mixing can take minutes. A random table takes about a second at 100 by 100 and 70 s at 200 by 200, and longer with payoffs beyond 1,000. The time can depend on the order of the actions, and a game that needs little mixing can be slow too.
- A table needn't be large to be slow. One of 107 by 107 took about four minutes. Each side picks a number, listed from low to high, and the higher wins 1, except that our leads of -3 to 3 pay -1, -3, -2, -2, -2, 2 and -1.

## What's proved

**Odds and choices**

- All odds add up to exactly the total. An unavailable action gets no share, and is never chosen.
- In the current odds, each available action gets the floor, and the rest is in proportion to positive regret, to within one share. If none of them has any, those with the highest regret share the rest evenly.
- A choice is drawn from the current odds, and each action is drawn by exactly as many rolls as it has shares.
- The average is in proportion to the shares that past choices were made with, to within one share. So are the recent odds, with older shares faded.

**Reports**

- However late a report comes, it's weighed by the odds, the baseline and the available actions of its choice. It adds just what NOTES.md says, halved once for each halving since.
- If some actions had shares beyond the floor, a full report adds no regret to an action that paid no more than each of them.
- The baseline is the mean of the accepted lone payoffs and nothing else, with older ones faded.
- Adding the same amount to every payoff changes no regret, no odds, no choice and no refusal.

**Half-lives**

- Without a half-life nothing fades, and the recent odds equal the average.
- Halvings come just when NOTES.md says, so a half-life of 100 that's never changed gives one after every 100th choice.
- A halving halves the regrets, and the weight of the past in the recent odds and the baseline. It doesn't move the baseline, or touch the average or a pending choice.
- Setting the half-life changes no regret, no odds and no pending choice.

**Judging the odds**

- `worst_case` names the first of the replies that pay us least, and says what it pays.
- When `exploitability` returns, its `game_value` is the most that any odds of the available actions can be sure of, rounded up to a millionth. So the `loss` is never understated or negative. It's the loss of the odds in whole shares, as the mixer returns them.

**Refusals**

- Given a floor and a roll that are in range, a call is refused exactly when a reason in core/problem.stet applies. A refused call changes nothing.
- A choice can be reported or abandoned only once. A mixer with another id always refuses it as `:another_mixer`.
- In the package's own code, no index or arithmetic goes out of range, short of 2^56 choices or steps of the solver.

**Where the proofs stop**

- The solver isn't proved to find best play. Its answer is **checked on every call**, and a wrong one would panic. It's proved that the check accepts best play and nothing else.
- The proofs cover the four types of action in proved.stet: Int, Text, plain cases, and cases that hold a record. For your own type, put a claim on your function that calls the mixer, and the claims that it relies on are then proved for that type.
- They assume the claims of Stet's own libraries, including its big integers.

## What's only tested

- Play becomes hard to exploit over a match, and the better action is favored, even when payoffs are far from zero. Once payoffs have been steady for long, all but the best actions get only the floor.
- A lone payoff teaches on average what a full report would, if every available action has a share and there's already a baseline.
- With a half-life, a wild payoff is forgotten and a new habit is soon answered. A half-life of 10 times the delay sees through the late losses of 15 above.
- The solver finishes without a panic. It's tried on generated tables up to 8 by 8, and on some that could send it round in circles.
- The solver is quick, in any order of the actions, on narrow tables, on games that need no mixing, and on some large games of picking numbers.
- The id has no effect on the odds, an `Amount` prints correctly, and a refused call gives the right reason.

The tests also compare the mixer with a model that keeps the whole history, and `exploitability` with brute force on tables up to 4 by 4.
