# regret

A Stet package for repeated decisions against a rival who adapts, where any fixed choice would be exploited. It keeps each action's *regret*, the gain that was missed by not playing it, and favors the actions in proportion to it. You supply the random numbers, and it does no input or output.

Add it to a program with `stet add DIR games/regret`, where DIR is this folder.

```stet
import clock
import games/regret { Mixer, total_shares }
import random

type Hand = rock | paper | scissors

// What we're paid, with a row for each of our hands and a column for each of the rival's.
const payoffs: List<List<Int>> = [[0, -1, 1], [1, 0, -1], [-1, 1, 0]]

fn main() {
  // Use a seed that the rival can't guess.
  var rng = random.new(Random.below(Int.max_value()))

  // Each hand gets at least 1%, and each run gets a new id.
  var mixer = Mixer<Hand>.new(Hand.all, floor: 10_000, id: clock.random_id(Int.max_value()))

  var rival = Hand.rock
  for _ in 0..100_000 {
    choice = mixer.choose(rng.below(total_shares))
    mixer.report_payoff(choice, payoffs[Int(choice.action)][Int(rival)])

    // This rival plays whatever beats our last hand.
    rival = Hand.all[(Int(choice.action) + 1) % 3]
  }

  Console.print("average odds: {mixer.average_odds()}")
  Console.print("a best reply would cost us {mixer.exploitability(payoffs).loss} a round")
}
```

demo/main.stet has two mixers learn from each other, with one kind of report each.

## Calls

Odds are lists of whole-number shares, in the order of the actions, that add up to `total_shares` (1,000,000). Payoffs are Ints, and more is better.

| Call | What it does |
|-|-|
| `Mixer<Action>.new(actions, floor, id, half_life)` | Starts with no regret. Each available action always gets at least `floor` shares. Regret is measured against the shares beyond the floor, so what exploring costs doesn't count as a missed gain. The `id` is any Int, and has no effect on the odds. The `half_life` is optional, and lets old rounds fade (see below). |
| `set_half_life(half_life)` | Changes the half-life in mid-play, or gives one to a mixer that had none. |
| `choose(roll)` | Draws an action, given a random number from 0 to 999,999. It returns a `Choice`, whose `action` is the one to play, and whose `mixer_id` is the mixer's `id`. |
| `report_payoff(choice, payoff)` | Learns from the payoff that was received. This *lone* payoff is measured from a *baseline*, the mean of the lone payoffs accepted before the choice was made. The first one only sets the baseline. |
| `report_all(choice, payoffs)` | Learns from what every action would have paid, which is much quicker. |
| `abandon(choice)` | Stops waiting for a payoff. |
| `current_odds()`, `average_odds()` | The odds for the next choice, and the average over the choices so far. |
| `recent_odds()` | The average with old choices faded. Without a half-life it's the same as the average. |
| `regrets()`, `pending_count()` | Each action's regret, and how many choices await a payoff. |
| `worst_case(table)` | The rival's best reply to the average odds, and what they earn against it. |
| `exploitability(table)` | The same, with the `game_value` that the best possible odds are sure of, and the `loss` by which the average falls short of it. |

`choose`, all three kinds of odds and the last two calls take an optional list of the actions that are unavailable, as in `mixer.choose(roll, unavailable: [:rock])`. The last two judge the average unless you ask for the recent odds, as in `mixer.exploitability(table, judged: :recent)`. Regrets and earnings are `Amount`s, which print, and have `millionths` and `to_float()`. A refused call fails with a `Problem` (core/problem.stet).

- **Payoffs may come late, and in any order.** Keep the `Choice`, and give it back to the mixer that made it. A pending choice takes memory until it's reported or abandoned.
- **Give each mixer an id of its own, and a new one after a restart.** Reporting or abandoning a choice with another id is refused with `:another_mixer`, before any other reason. But two mixers with the same id can't be told apart, so one may count the other's payoff, at the wrong odds. That includes a copy of a mixer. Draw the id at random, as above, or take it from a counter that's saved before it's used. A constant or a number from a fixed seed comes back after a restart, so it only suits a mixer whose choices never outlive it.
- **With `report_payoff`, set a floor,** such as 5% of the total split among the actions, or an action that starts badly may never be tried again. With `report_all`, a floor of 0 is fine.
- **Without a half-life, the baseline never forgets.** One wild lone payoff stays in the mean, and can mislead the mixer for many rounds. After a first payoff of 100,000, with the rest 99 or 101, it still favored the worse action after 20,000 rounds in 933 of 2,000 runs. With a half-life of 1,000, the better action had over 97% of the recent odds by then in each of 2,000 runs.
- **The average becomes hard to exploit when the rival adapts well,** as another mixer does. Against a rival with a habit, the mixer punishes the habit, and its average is then exploitable too.
- **One set of regrets serves all rounds, whichever actions are available.** If no available action has positive regret, the one with the highest gets every share beyond the floor. So play can be predictable while an action is left out. There's one average too, and such rounds can spoil it for the full game as well as the smaller one. Against a rival who adapts to that, keep a mixer for each set of available actions.
- **Speed.** In bench/main.stet, a round takes about 0.1 µs with 3 actions, and 1.3 µs with 100. `worst_case` only reads the table once. `exploitability` solves the game exactly, which is quick if one side has few actions (20 ms at 30,000 by 2), or if best play mixes only a few. Each game of 1,000 by 1,000 in bench/number_games.stet takes about 0.1 s, in any of its orders.
- **A large game that needs wide mixing can still take minutes.** A random table of payoffs up to 1,000 takes 50 ms at 50 by 50, 1.3 s at 100 by 100 and 70 s at 200 by 200, and longer with larger payoffs. Colonel Blotto with 30 troops on 3 fields (496 by 496) takes 25 s. The time can depend on the order of the actions, and a game that needs little mixing can be slow too, if the solver passes through wide mixes on its way there.

NOTES.md has the finer rules.

## Picking a half-life

If the rival or the game may change, give the mixer a half-life, as in `Mixer<Hand>.new(Hand.all, floor: 10_000, id, half_life: 1000)`. It's a number of choices, from 1 up, and can be read as `mixer.half_life`. Each time that many more have been made, there's a *halving* of the regrets, the weight of the baseline's old payoffs, and the sums behind the recent odds. A late report is halved once for each halving since its choice. The average never fades.

**Pick about as many rounds as you can afford to lose after a change.** After 100,000 rounds of rock, a mixer with full reports needs 50,000 rounds to answer scissors. With a half-life of 1,000 it needs 500. A shorter one reacts sooner, but its recent play is easier to exploit:

| Half-life | Won from a changing rival | Loss of the recent odds | Loss of the average | Loss of the average if the learner fades too |
|-|-|-|-|-|
| 10 | 0.998 (0.936) | 0.591 (0.644) | 0.002 (0.002) | 0.085 (0.094) |
| 100 | 0.976 (0.916) | 0.323 (0.361) | 0.002 (0.002) | 0.036 (0.053) |
| 1,000 | 0.771 (0.723) | 0.058 (0.110) | 0.003 (0.003) | 0.011 (0.017) |
| 10,000 | 0.266 (0.249) | 0.014 (0.024) | 0.003 (0.004) | 0.004 (0.006) |
| None | 0.113 (0.107) | 0.004 (0.006) | 0.004 (0.006) | 0.004 (0.006) |

These are payoffs a round, from bench/half_life.stet, and each is the mean of 50 matches of 100,000 rounds of rock, paper, scissors. The first figure is with full reports and no floor, and the one in parentheses with lone payoffs and a floor of 20,000.

- The changing rival keeps to one hand for 5,000 rounds at a time, and 1 is the most that can be won.
- The losses are the exploitability after a match with a steady learner, which is a mixer with full reports and no half-life. In the last column it has the same half-life as ours. In these matches rock's win counts double, and even odds would lose 0.333.

Use the average while the game stays the same, and the recent odds once it has changed.

**If payoffs come late, pick a half-life of at least 10 times the longest delay,** counted in choices, and 100 times if the actions are close. That matters more than reacting quickly. A payoff that comes 10 half-lives late counts for a thousandth, and a mixer whose payoffs of 1 come 20 half-lives late learns nothing.

**Unequal delays can teach the wrong action.** A late payoff fades more than a prompt one, so an action whose losses come later than its wins looks better than it is. Say that one action pays 0, and the other, at even chances, wins 10 at once or loses more than that 1,000 rounds later. This is how much of the average the losing action gets:

| Half-life | If it loses 15 | If it loses 11 |
|-|-|-|
| 1,000 | 92% | 97% |
| 3,000 | 14% | 97% |
| 10,000 | 4% | 45% |
| 100,000 | 4% | 10% |
| None | 4% | 10% |

These are from bench/late_losses.stet, and each is the mean of 20 matches of 200,000 rounds, with lone payoffs and a floor of 25,000.

## Changing the half-life

You may only learn how often the rival changes once you're playing. You can set the half-life at any time, as often as you like, even on a mixer that was made without one:

```stet
mixer.set_half_life(1000)
```

That changes no regret and no odds by itself. A value below 1 is refused with `:half_life_too_short`. A half-life can't be taken away again, but `Int.max_value()` stops any more fading.

**The next halving comes just after the first choice that makes at least H since the last halving,** or since the mixer was made if there has been none. H is the half-life at that moment, and setting it doesn't start the count again. So if 300 choices have been made since the last halving:

| Set it to | The next halving comes | And then |
|-|-|-|
| 1,000 | After 700 more choices | Every 1,000 |
| 100 | Just after the next choice. There's only one, and none are made up for the past. | Every 100 |

A late report is halved once for each halving that really came since its choice, whatever the half-life is now.

**Regret that built up before the change takes several half-lives to fade.** After 100,000 rounds of rock, a half-life of 100 that's set just as the rival turns to scissors answers it in about 800 rounds. Had it been set from the start, it would take 50.

## What's proved

**Odds and choices**

- Current, average and recent odds add up to exactly the total. An unavailable action gets no share, and is never chosen.
- In the current odds, every available action gets the floor, and the rest is in proportion to positive regret, to within one share. If no available action has any, the rest is shared evenly by those with the highest regret. An action without positive regret gets only the floor while an available one has higher regret.
- A choice is drawn from the current odds, and each action is drawn by exactly as many rolls as it has shares.
- The average gives each available action its part of all the shares that past choices were made with, to within one share. The recent odds do the same, with older shares faded by the halvings.

**Reports**

- However late a report comes, it's weighed by the odds, the baseline and the available actions from when its choice was made.
- Missed gain is measured against the choice's shares beyond the floor, or evenly if the floors took them all, and is rounded as NOTES.md says.
- If some actions had shares beyond the floor, a full report adds no regret to an action that paid no more than each of them.
- What a report adds to a regret is halved once for each halving since its choice. That never makes it larger or changes its sign.
- A choice's baseline is the mean of the lone payoffs accepted before it, with older ones faded by the halvings, rounded down to a millionth. If there were none, it's the first one that's ever accepted.
- Each accepted lone payoff joins that mean in full, and nothing else does.
- Adding the same amount to every payoff, in all of a mixer's reports, changes no regret, no odds, no choice and no refusal, whatever the half-life.

**The half-life**

- Without a half-life nothing fades, and the recent odds equal the average.
- A halving comes just after a choice if at least a half-life's worth have been made since the last halving, or since the start, and at no other time. So a half-life of 100 that's never changed gives one after every 100th choice.
- A halving halves every regret, and the weight of the past in the recent odds and the baseline, rounded as NOTES.md says. It doesn't move the baseline, or touch the average or a pending choice.
- Setting the half-life changes no regret, no odds and no pending choice. Setting it to the value that it already has changes nothing at all.

**Judging the odds**

- `worst_case` names the reply that pays us least against the odds that you asked about, and gives what it pays. If several are as bad, it names the first.
- When `exploitability` returns, its `game_value` is the most that any odds of the available actions can be sure of, rounded up to a millionth. So the `loss` is never understated or negative, and is overstated by less than a millionth.

**Refusals and limits**

- Given a floor and a roll that are in range (see below), a call is refused exactly when one of the reasons in core/problem.stet applies. A refused call changes nothing.
- A choice can be reported or abandoned only once, whatever calls come in between.
- A choice carries its mixer's id. A mixer with another id never counts or abandons it, and always refuses it as `:another_mixer`.
- A report is refused as too large only if it would take a regret out of range even after fading. The sum of the payoffs so far is never the reason.
- In the package's own code, no index or arithmetic goes out of range, short of 2^56 choices or steps of the solver.

**Where the proofs stop:**

- A floor outside 0 to 1,000,000, or a roll outside 0 to 999,999, isn't refused: **it panics** in your code. Check any that comes from outside your program.
- The proofs about `Mixer` are checked for four types of action: Int, Text, a variant of plain cases, and a variant whose cases hold a record (proved.stet). For your own type, put a claim on your function that calls the mixer. The mixer's claims that yours relies on are then checked for that type.
- That your mixers have different ids is up to you.
- The solver isn't proved to find best play. Its answer is **checked on every call**, and a wrong one would panic. What's proved is that the check accepts best play for both sides and nothing else, and that no value is returned without it.
- The loss is that of the odds that `average_odds` or `recent_odds` returns, in whole shares, and not of the exact mean before rounding.
- The proofs assume the claims of Stet's own libraries, including its big integers. That your rolls are uniform and hidden from the rival is up to you.

**Only tested:**

- That the solver finishes, without a panic. It's tried on generated tables up to 8 by 8 (12 by 12 for its search among a few actions), and on tables that could send it round in circles. It's proved to follow the standard way out of a circle (Bland's rule) once it notices one, but noticing is only tested.
- That the solver is quick, in whatever order the actions are listed, if one side has up to 5 actions or neither needs to mix. Of other large games, it's tried in three orders on those in bench/number_games.stet, and on generated ones in which the higher number wins unless its lead is small.
- Which `Problem` is given when a call is refused for a reason other than the id, and how an `Amount` prints.
- That the id has no effect on the odds.
- That a lone payoff teaches on average what all of them would, if every available action has a share and the baseline was known when the choice was made.
- That play becomes hard to exploit over a match, and that the better action is favored when payoffs are far from zero.
- That once payoffs have been steady for long, all but the best available actions get only the floor, with a half-life or without.
- That a half-life of 10 times the delay is enough to see through the late losses of 15 above.
- That with a half-life, a wild lone payoff is forgotten, and a rival's new habit is soon answered, even if the half-life is only set when the habit changes.

The tests also compare the mixer with a model that keeps the whole history, with Ints, texts and cases for actions, with a half-life, without one and with one that changes, and compare `exploitability` with brute force on generated tables up to 4 by 4, with every set of unavailable actions.
