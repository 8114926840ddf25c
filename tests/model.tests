// Compares the mixer with a model that keeps the whole history, and works everything out from it.

import regret { Choice, Mixer, Roll, total_shares }
import ./helpers { Feedback, Outcome, settle }

// The model has its own, so that it would notice a change to the package's.
const total: i128 = 1_000_000
const millionths_per_unit: i128 = 1_000_000

type Floor = Int where 0 <= it <= 250_000
type ShortHalfLife = Int where 1 <= it <= 5
type AskedHalfLife = Int where -1 <= it <= 8

// A step's u8 picks one of the choices so far, whether or not it has been settled. Its payoffs are
// too small to take a regret out of range.
type Step = choose(Roll, [Bool; 4]) | settle(u8, Feedback, [i32; 4]) | set_half_life(AskedHalfLife)

data Round {
  odds: List<Int>,
  is_open: [Bool; 4],
  floor: Int,
  played: Int,
  baseline: i128?,
  outcome: Outcome? = none,
}

// Everything that has happened, in order. The Int is a round's position in the history.
type Event = chose(Int) | halving | settled(Int)

// In millionths.
fn first_lone_payoff(history: [Round], events: [Event]) -> i128 {
  for event in events {
    if event is :settled(at) and history[at].outcome is some(:received(payoff)) {
      return millionths_per_unit * payoff
    }
  }

  panic("a lone payoff has been accepted")
}

// The mean of the lone payoffs, in millionths.
fn baseline_after(history: [Round], events: [Event]) -> i128? {
  var lone = List<i128>()
  for event in events {
    if event is :settled(at) and history[at].outcome is some(:received(payoff)) {
      lone.push(millionths_per_unit * payoff)
    }

    if event is :halving and mean_of(lone) is some(mean) {
      lone = List.filled(lone.size - lone.size / 2, mean)
    }
  }

  mean_of(lone)
}

fn mean_of(amounts: [i128]) -> i128? {
  if amounts.is_empty() { none } else { amounts.sum().floor_div(amounts.size) }
}

// What a round's outcome adds to an action's regret, before it fades.
fn gain_for(history: [Round], events: [Event], round: Round, action: Int) -> i128 {
  outcome = round.outcome else return 0
  if not round.is_open[action] { return 0 }

  open = [0, 1, 2, 3].filter(other => round.is_open[other])
  spare = total - round.floor * open.size
  whole: i128 = if spare == 0 { open.size } else { spare }
  parts = round.odds.map(share => if spare == 0 { 1 } else { share - round.floor })
  match outcome {
    :received(payoff) => {
      measured =
        millionths_per_unit * payoff - (round.baseline else first_lone_payoff(history, events))
      share = round.odds[round.played]
      gained = if action == round.played { total * measured / share } else { 0 }
      gained - total * measured * parts[round.played] / (whole * share)
    }
    :all_paid(payoffs) => {
      mean = open.sum(other => millionths_per_unit * payoffs[other] * parts[other]).floor_div(whole)
      millionths_per_unit * payoffs[action] - mean
    }
    :abandoned => 0
  }
}

fn regret_for(history: [Round], events: [Event], action: Int) -> i128 {
  var sum: i128 = 0
  for now, event in events {
    match event {
      :chose(_) => {}
      :halving => sum /= 2
      :settled(at) => {
        var gain = gain_for(history, events, history[at], action)
        chosen = events.find(:chose(at)) else panic("a round begins with its choice")
        for since in events[chosen..now] {
          if since is :halving { gain /= 2 }
        }

        sum += gain
      }
    }
  }

  sum
}

fn recent_sum_for(history: [Round], events: [Event], action: Int) -> i128 {
  var sum: i128 = 0
  for event in events {
    match event {
      :chose(at) => sum += history[at].odds[action]
      :halving => sum /= 2
      :settled(_) => {}
    }
  }

  sum
}

// Rounds down each running total of the exact shares, and takes the differences.
fn odds_for(scores: [i128], is_open: [Bool; 4], floor: Int) -> List<Int> {
  open = [0, 1, 2, 3].filter(action => is_open[action])
  favored = open.filter(action => scores[action] > 0)
  leaders = open.filter(action => open.all(other => scores[other] <= scores[action]))
  weights = List<i128>.filled_by(4, action => {
    if favored.has(action) {
      scores[action]
    } else if favored.is_empty() and leaders.has(action) {
      1
    } else {
      0
    }
  })

  spare = total - floor * open.size
  List<Int>.filled_by(4, action => {
    from = spare * weights[..action].sum() / weights.sum()
    to = spare * weights[..action + 1].sum() / weights.sum()
    Int(to - from) + if is_open[action] { floor } else { 0 }
  })
}

fn regrets_for(history: [Round], events: [Event]) -> List<i128> {
  List<i128>.filled_by(4, action => regret_for(history, events, action))
}

// Takes the steps once with the half-life left alone, and once with its changes.
fn compare<Action: Key + Copy + Owned>(
  actions: [Action],
  floor: Floor,
  id: Int,
  half_life: Int?,
  steps: [Step],
) {
  replay(actions, floor, id, half_life, steps.filter(step => step is not :set_half_life(_)))
  replay(actions, floor, id, half_life, steps)
}

// The model knows the four actions only by their positions, and its odds don't depend on the id.
fn replay<Action: Key + Copy + Owned>(
  actions: [Action],
  floor: Floor,
  id: Int,
  half_life: Int?,
  steps: [Step],
) {
  var mixer = Mixer<Action>.new(actions, floor, id, half_life)
  var history = List<Round>(), events = List<Event>(), choices = List<Choice<Action>>()
  var since_halving = 0, in_force = half_life
  for step in steps {
    match step {
      :choose(roll, is_open) => {
        // The unavailable actions may be listed in any order, and more than once.
        closed = [2, 0, 3, 1, 0].filter(at => not is_open[at]).map(at => actions[at])
        if not is_open.has(true) {
          expect mixer.choose(roll, closed) fails :nothing_available
          continue
        }

        odds = odds_for(regrets_for(history, events), is_open, floor)
        expect mixer.current_odds(closed).map(share => Int(share)) == odds
        played = [1, 2, 3, 4].count(end => odds[..end].sum() <= roll)
        choices.push(mixer.choose(roll, closed))
        expect choices.last()
          == Choice { mixer_id: id, number: history.size, action: actions[played] }
        history.push(Round {
          odds,
          is_open,
          floor,
          played,
          baseline: baseline_after(history, events),
        })

        events.push(:chose(history.size - 1))
        since_halving += 1
        if in_force is some(period) and since_halving >= period {
          events.push(:halving)
          since_halving = 0
        }

        sums = List<i128>.filled_by(4, action => history.sum(round => round.odds[action]))
        expect mixer.average_odds(closed).map(share => Int(share)) == odds_for(sums, is_open, 0)
        recent = List<i128>.filled_by(4, action => recent_sum_for(history, events, action))
        expect mixer.recent_odds(closed).map(share => Int(share)) == odds_for(recent, is_open, 0)
      }
      :settle(pick, feedback, payoffs) => {
        if choices.is_empty() { continue }
        at = Int(pick) % choices.size
        outcome = feedback.outcome(payoffs.map(payoff => Int(payoff)), history[at].played)
        for other in actions.filter(action => action != choices[at].action) {
          expect settle(
            edit mixer,
            Choice { ..choices[at], action: other },
            outcome,
          ) fails :not_pending
        }

        if history[at].outcome is none {
          settle(edit mixer, choices[at], outcome)
          history[at].outcome = outcome
          events.push(:settled(at))
        } else {
          expect settle(edit mixer, choices[at], outcome) fails :not_pending
        }
      }
      :set_half_life(asked) => if asked < 1 {
        expect mixer.set_half_life(asked) fails :half_life_too_short
      } else {
        mixer.set_half_life(asked)
        in_force = asked
      }
    }

    expect mixer.half_life == in_force
    expect mixer.regrets().map(regret => regret.millionths) == regrets_for(history, events)
    expect mixer.pending_count() == history.count(round => round.outcome is none)
    expect mixer.id == id and mixer.average_odds().sum() == total_shares
  }
}

test "a mixer agrees with its whole history" (
  floor: Floor,
  id: Int,
  half_life: ShortHalfLife,
  steps: List<Step>,
) {
  // In the second list each action is another's position, and in the third none is a position.
  lists: List<List<Int>> = [[0, 1, 2, 3], [2, 0, 3, 1], [Int.max_value(), -1, 7, Int.min_value()]]
  compare(each(lists), floor, id, each(none, half_life), steps)
}

test "a mixer of texts agrees with its whole history" (
  floor: Floor,
  id: Int,
  half_life: ShortHalfLife,
  steps: List<Step>,
) {
  compare<Text>(["sell", "", "buy", "Sell"], floor, id, each(none, half_life), steps)
}

type Order = hold | buy(Text, Int) | sell(Text, Int)

test "a mixer of cases agrees with its whole history" (
  floor: Floor,
  id: Int,
  half_life: ShortHalfLife,
  steps: List<Step>,
) {
  compare<Order>(
    [:sell("tin", 1), :buy("tin", 2), :hold, :buy("tin", 1)],
    floor,
    id,
    each(none, half_life),
    steps,
  )
}
