// A slow, plain model of a mixer, which keeps the whole history and works everything out from it.
// It knows its four actions only by their positions, and has no id. It must share no code with the
// package, or one slip could change both.

import ./helpers { Outcome }

const total: i128 = 1_000_000
const millionths_per_unit: i128 = 1_000_000

pub data Round {
  odds: List<Int>,
  is_open: [Bool; 4],
  played: Int,
  baseline: i128?,
  outcome: Outcome? = none,
}

// Everything that has happened, in order. The Int is a round's position in the list of rounds.
type Event = chose(Int) | halving | settled(Int)

pub type History {
  floor: Int,
  pub half_life: Int?,
  pub readonly rounds: List<Round> = [],
  events: List<Event> = [],
  since_halving: Int = 0,
}

pub fn History.new(floor: Int, half_life: Int?) -> History { History { floor, half_life } }

// Returns the position of the action that's played.
pub fn History.choose(edit self, roll: Int, is_open: [Bool; 4]) -> Int {
  odds = @current_odds(is_open)
  played = [1, 2, 3, 4].count(end => odds[..end].sum() <= roll)
  baseline = @baseline()
  @events.push(:chose(@rounds.size))
  @rounds.push(Round { odds, is_open, played, baseline })
  @since_halving += 1
  if @half_life is some(period) and @since_halving >= period {
    @events.push(:halving)
    @since_halving = 0
  }

  played
}

pub fn History.settle(edit self, at: Int, outcome: Outcome) {
  @rounds[at].outcome = outcome
  @events.push(:settled(at))
}

pub fn History.current_odds(self, is_open: [Bool; 4]) -> List<Int> {
  odds_for(@regrets(), is_open, @floor)
}

pub fn History.average_odds(self, is_open: [Bool; 4]) -> List<Int> {
  odds_for(List<i128>.filled_by(4, action => @rounds.sum(round => round.odds[action])), is_open, 0)
}

pub fn History.recent_odds(self, is_open: [Bool; 4]) -> List<Int> {
  odds_for(List<i128>.filled_by(4, action => @recent_sum_for(action)), is_open, 0)
}

pub fn History.regrets(self) -> List<i128> {
  List<i128>.filled_by(4, action => @regret_for(action))
}

// In millionths.
fn History.first_lone_payoff(self) -> i128 {
  for event in @events {
    if event is :settled(at) and @rounds[at].outcome is some(:received(payoff)) {
      return millionths_per_unit * payoff
    }
  }

  panic("a lone payoff has been accepted")
}

// The mean of the lone payoffs, in millionths.
fn History.baseline(self) -> i128? {
  var lone = List<i128>()
  for event in @events {
    if event is :settled(at) and @rounds[at].outcome is some(:received(payoff)) {
      lone.push(millionths_per_unit * payoff)
    }

    if event is :halving and mean_of(lone) is some(mean) {
      lone = List.filled(lone.size - lone.size / 2, mean)
    }
  }

  mean_of(lone)
}

fn mean_of(amounts: [i128]) -> i128? {
  if amounts.is_empty() { none } else { amounts.sum().floor_div(amounts.size) }
}

// What a round's outcome adds to an action's regret, before it fades.
fn History.gain_for(self, round: Round, action: Int) -> i128 {
  outcome = round.outcome else return 0
  if not round.is_open[action] { return 0 }

  open = [0, 1, 2, 3].filter(other => round.is_open[other])
  spare = total - @floor * open.size
  whole: i128 = if spare == 0 { open.size } else { spare }
  parts = round.odds.map(share => if spare == 0 { 1 } else { share - @floor })
  match outcome {
    :received(payoff) => {
      measured = millionths_per_unit * payoff - (round.baseline else @first_lone_payoff())
      share = round.odds[round.played]
      gained = if action == round.played { total * measured / share } else { 0 }
      gained - total * measured * parts[round.played] / (whole * share)
    }
    :all_paid(payoffs) => {
      mean = open.sum(other => millionths_per_unit * payoffs[other] * parts[other]).floor_div(whole)
      millionths_per_unit * payoffs[action] - mean
    }
    :abandoned => 0
  }
}

fn History.regret_for(self, action: Int) -> i128 {
  var sum: i128 = 0
  for now, event in @events {
    match event {
      :chose(_) => {}
      :halving => sum /= 2
      :settled(at) => {
        var gain = @gain_for(@rounds[at], action)
        chosen = @events.find(:chose(at)) else panic("a round begins with its choice")
        for since in @events[chosen..now] {
          if since is :halving { gain /= 2 }
        }

        sum += gain
      }
    }
  }

  sum
}

fn History.recent_sum_for(self, action: Int) -> i128 {
  var sum: i128 = 0
  for event in @events {
    match event {
      :chose(at) => sum += @rounds[at].odds[action]
      :halving => sum /= 2
      :settled(_) => {}
    }
  }

  sum
}

// Rounds down each running total of the exact shares, and takes the differences.
fn odds_for(scores: [i128], is_open: [Bool; 4], floor: Int) -> List<Int> {
  open = [0, 1, 2, 3].filter(action => is_open[action])
  favored = open.filter(action => scores[action] > 0)
  leaders = open.filter(action => open.all(other => scores[other] <= scores[action]))
  weights = List<i128>.filled_by(4, action => {
    if favored.has(action) {
      scores[action]
    } else if favored.is_empty() and leaders.has(action) {
      1
    } else {
      0
    }
  })

  spare = total - floor * open.size
  List<Int>.filled_by(4, action => {
    from = spare * weights[..action].sum() / weights.sum()
    to = spare * weights[..action + 1].sum() / weights.sum()
    Int(to - from) + if is_open[action] { floor } else { 0 }
  })
}
