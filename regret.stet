// Adjusts the odds of each action by regret matching, for repeated decisions against a rival who
// adapts.

pub module

must only panic explicitly

import ./core/amount
import ./core/baseline { Tally }
import ./core/decision { Decision, Gain, Regret, max_regret }
import ./core/fading
import ./core/game
import ./core/mix
import ./core/odds { Score }
import ./core/payoff_table
import ./core/problem

// Odds always add up to exactly this.
pub const total_shares = odds.total_shares

pub type Share = odds.Share
pub type Roll = odds.Roll
pub type HalfLife = fading.HalfLife
pub type Amount = amount.Amount
pub type WorstCase = game.WorstCase
pub type Exploitability = game.Exploitability
pub type Problem = problem.Problem

// The odds that `worst_case` or `exploitability` is asked about.
pub type Judged = average | recent

// The action to play. Hand it back to the mixer that made it when its payoff is known. Each mixer
// numbers its choices from 0.
pub data Choice<Action: Key + Copy + Owned> { mixer_id: Int, number: Size, action: Action }

type ShareSum = Score

// One player in one repeated decision. Every list that it takes or returns with an item for each
// action is in the order of `actions`.
pub type Mixer<Action: Key + Copy + Owned> {
  pub readonly actions: List<Action>,
  pub readonly floor: Share,
  pub readonly id: Int,
  pub readonly half_life: HalfLife?,
  internal readonly regret: List<Regret>,
  internal readonly played: List<ShareSum>,  // The shares that the choices were made with.
  internal readonly recent: List<ShareSum>,  // The same, but halved at each halving.
  pub readonly choice_count: Size,
  internal readonly halving_count: Size,
  internal readonly since_halving: Size,  // The choices since the last halving, or since the start.
  internal readonly pending: Map<Choice<Action>, Decision>,
  internal readonly lone_payoffs: Tally,
}
  claim 1 <= @actions.size <= total_shares and @floor * @actions.size <= total_shares
  claim every i, action in @actions { not @actions[..i].has(action) }
  claim @regret.size == @actions.size
    and @played.size == @actions.size
    and @recent.size == @actions.size
  claim every sum in @played { 0 <= sum <= @choice_count * total_shares }
  claim every i, sum in @recent { 0 <= sum <= @played[i] }
  claim @halving_count + @since_halving <= @choice_count
  claim if @half_life is none { @recent == @played and @halving_count == 0 }
  claim every choice, made in @pending {
    choice.mixer_id == @id
      and choice.number < @choice_count
      and made.shares.size == @actions.size
      and made.floor == @floor
      and made.halvings_before <= @halving_count
  }
  claim every pub method {
    @actions == old @actions and @floor == old @floor and @id == old @id
  }
  claim every pub method except [set_half_life] { @half_life == old @half_life }
  claim every pub method except [choose] {
    @played == old @played
      and @recent == old @recent
      and @choice_count == old @choice_count
      and @halving_count == old @halving_count
      and @since_halving == old @since_halving
  }
  claim every pub method except [choose, report_payoff] {
    identical(@lone_payoffs, old @lone_payoffs)
  }

// `floor` is the exploration floor: the shares that each available action gets whatever its regret.
// `id` has to differ from that of every other mixer whose choices could reach this one, including
// any from before a restart. It has no effect on the odds. With a `half_life`, old rounds lose
// half their weight each time that many more choices have been made. Without one, nothing fades.
pub fn Mixer.new(actions: [Action], floor: Share, id: Int, half_life: Int? = none) -> Mixer<Action>
    fails Problem {
  claim succeeds
    == (1 <= actions.size <= total_shares
      and floor * actions.size <= total_shares
      and Set.of(actions).size == actions.size
      and if half_life is some(period) { period >= 1 })
  claim if succeeds {
    result.actions == actions
      and result.floor == floor
      and result.id == id
      and result.half_life == half_life
  }

  claim if succeeds {
    every regret in result.regret { regret == 0 }
  }

  claim if succeeds {
    result.choice_count == 0
      and result.halving_count == 0
      and result.since_halving == 0
      and result.pending.is_empty()
      and result.lone_payoffs.count == 0
      and every sum in result.played { sum == 0 }
  }

  if actions.is_empty() { fail :no_actions }
  if actions.size > total_shares { fail :too_many_actions }
  if floor * actions.size > total_shares { fail :floor_too_high }
  if Set.of(actions).size < actions.size { fail :repeated_action }
  if half_life is some(period) and period < 1 { fail :half_life_too_short }
  zeros = List<Score>.filled(actions.size, 0)
  Mixer {
    actions,
    floor,
    id,
    half_life,
    regret: zeros,
    played: zeros,
    recent: zeros,
    choice_count: 0,
    halving_count: 0,
    since_halving: 0,
    pending: Map(),
    lone_payoffs: Tally.new(),
  }
}

// Changes the half-life, or gives one to a mixer that had none, and keeps all that was learned. The
// choices since the last halving still count toward the next. If they're already enough, one
// halving comes just after the next choice.
pub fn Mixer.set_half_life(edit self, half_life: Int) fails Problem {
  claim if half_life >= 1 {
    succeeds and @half_life == half_life
  } else {
    fails :half_life_too_short
  }

  claim identical(self, Mixer { ..old self, half_life: @half_life })
  claim if fails or old @half_life == half_life { identical(self, old self) }

  @half_life = HalfLife.of(half_life) else fail :half_life_too_short
}

// The odds that a choice would be made with now.
pub fn Mixer.current_odds(self, unavailable: [Action] = []) -> List<Share> fails Problem {
  claim succeeds == @leaves_a_choice(unavailable)
  claim if succeeds {
    result.size == @actions.size and result.sum() == total_shares
  }

  claim if succeeds {
    odds.is_matched(result, @regret, @allowed(unavailable), @floor)
  }

  claim if succeeds {
    every i, share in result {
      if unavailable.has(@actions[i]) { share == 0 } else { share >= @floor }
    }
  }

  // Beyond the floor, nothing goes to an action without positive regret while another has more.
  claim if succeeds {
    every i in 0..@actions.size {
      every j in 0..@actions.size {
        if @regret[i] <= 0 and @regret[j] > @regret[i] and not unavailable.has(@actions[j]) {
          result[i] <= @floor
        }
      }
    }
  }

  odds.from_scores(@regret, @availability(unavailable), @floor)
}

// The average of the odds that the choices so far were made with. It's this that becomes hard to
// exploit, while the current odds may go round in circles. If some actions are unavailable, the
// others are scaled up to the total.
pub fn Mixer.average_odds(self, unavailable: [Action] = []) -> List<Share> fails Problem {
  claim succeeds == @leaves_a_choice(unavailable)
  claim if succeeds {
    result.size == @actions.size and result.sum() == total_shares
  }

  claim if succeeds { odds.is_matched(result, @played, @allowed(unavailable), 0) }
  claim if succeeds {
    every i, share in result { not unavailable.has(@actions[i]) or share == 0 }
  }

  odds.from_scores(@played, @availability(unavailable), 0)
}

// Like the average, but old choices count for half as much after each halving, so these odds follow
// a game that changes. While it stays the same, the average is harder to exploit.
pub fn Mixer.recent_odds(self, unavailable: [Action] = []) -> List<Share> fails Problem {
  claim succeeds == @leaves_a_choice(unavailable)
  claim if succeeds {
    result.size == @actions.size and result.sum() == total_shares
  }

  claim if succeeds { odds.is_matched(result, @recent, @allowed(unavailable), 0) }
  claim if succeeds {
    every i, share in result { not unavailable.has(@actions[i]) or share == 0 }
  }

  claim if succeeds and @half_life is none { result == @average_odds(unavailable) }

  odds.from_scores(@recent, @availability(unavailable), 0)
}

// Draws an action from the current odds. The roll has to be uniformly random, as
// `rng.below(total_shares)` is, and hidden from the rival.
pub fn Mixer.choose(edit self, roll: Roll, unavailable: [Action] = []) -> Choice<Action>
    fails Problem {
  claim succeeds == (old self).leaves_a_choice(unavailable)
  claim if fails { identical(self, old self) }
  claim if succeeds {
    @actions.has(result.action) and not unavailable.has(result.action)
  }

  claim if succeeds {
    result.mixer_id == @id
      and result.number == old @choice_count
      and @choice_count == result.number + 1
  }

  claim if succeeds {
    @pending.get(result) is some(made)
      and made.shares == (old self).current_odds(unavailable)
      and made.available == @allowed(unavailable)
      and (old @lone_payoffs).has_mean(made.baseline)
      and made.halvings_before == old @halving_count
      and result.action == @actions[odds.draw(made.shares, roll)] == @actions[made.chosen]
      and every i, sum in @played { sum == (old @played)[i] + made.shares[i] }
  }

  claim if succeeds {
    @pending.get(result) is some(made) and every i, sum in @recent {
      added = (old @recent)[i] + made.shares[i]
      sum == if @has_just_halved() { added / 2 } else { added }
    }
  }

  claim if succeeds {
    waited = old @since_halving + 1
    if @half_life is some(period) and waited >= period {
      @halving_count == old @halving_count + 1 and @since_halving == 0
    } else {
      @halving_count == old @halving_count and @since_halving == waited
    }
  }

  // A halving never moves the baseline.
  claim @lone_payoffs.mean() == (old @lone_payoffs).mean()

  claim if succeeds { @keeps_others(old self, result) }
  claim if succeeds and not @has_just_halved() {
    @regret == old @regret and identical(@lone_payoffs, old @lone_payoffs)
  }

  claim if succeeds and @has_just_halved() {
    @lone_payoffs.is_half_of(old @lone_payoffs)
      and every i, regret in @regret { regret == (old @regret)[i] / 2 }
  }

  available = @availability(unavailable)
  shares = odds.from_scores(@regret, available, @floor)
  made = Decision.new(shares, available, @floor, @lone_payoffs.mean(), @halving_count, roll)
  choice = Choice { mixer_id: @id, number: @choice_count, action: @actions[made.chosen] }
  @choice_count += 1
  @since_halving += 1
  for i, share in made.shares {
    @played[i] += share
    @recent[i] += share
  }

  @pending[choice] = made
  if fading.is_due(@half_life, @since_halving) { @halve() }
  choice
}

// Reports what every action would have paid. Each that was available gains its payoff less the mean
// of the payoffs, which is weighted by the choice's shares beyond the floor, or evenly if there
// were none. The payoff of one that was unavailable is ignored. What the report adds is halved once
// for each halving since the choice.
pub fn Mixer.report_all(edit self, choice: Choice<Action>, payoffs: [Int]) fails Problem {
  spec age = (old self).halvings_since(choice)

  claim if fails { identical(self, old self) }
  claim if choice.mixer_id != @id { fails :another_mixer }
  claim succeeds
    == ((old @pending).get(choice) is some(made)
      and payoffs.size == @actions.size
      and every i, before in old @regret {
        (before + fading.halved(made.missed_gain(payoffs, i), age)).abs() <= max_regret
      })

  claim if succeeds {
    (old @pending).get(choice) is some(made) and every i, after in @regret {
      after == (old @regret)[i] + fading.halved(made.missed_gain(payoffs, i), age)
    }
  }

  // Exploring is never a reason for regret: an action gains none if it paid no more than each that
  // had shares beyond the floor.
  claim if succeeds and (old @pending).get(choice) is some(made) {
    every i, after in @regret {
      if made.favored_none_worse(payoffs, payoffs[i]) { after <= (old @regret)[i] }
    }
  }

  claim if succeeds { not @pending.has(choice) and @keeps_others(old self, choice) }

  @check_own(choice)
  made = @pending.get(choice) else fail :not_pending
  if payoffs.size != @actions.size { fail :wrong_payoff_count }
  @settle(choice, made.gains_from_all(payoffs), made.halvings_before)
}

// Reports only what the chosen action paid. The payoff is measured from the mean of those that had
// been reported this way when the choice was made, or if there were none, from the first that ever
// is. From that it estimates what `report_all` would add, so it too goes by the choice's shares
// beyond the floor, and is halved once for each halving since the choice.
//
// A floor of 0 is accepted, but an action that starts badly may then never be tried again.
pub fn Mixer.report_payoff(edit self, choice: Choice<Action>, payoff: Int) fails Problem {
  spec first = (old @lone_payoffs).first else payoff
  spec age = (old self).halvings_since(choice)

  claim if fails { identical(self, old self) }
  claim if choice.mixer_id != @id { fails :another_mixer }
  claim succeeds
    == ((old @pending).get(choice) is some(made) and every i, before in old @regret {
      (before + fading.halved(made.estimated_gain(payoff, first, i), age)).abs() <= max_regret
    })

  claim if succeeds {
    (old @pending).get(choice) is some(made) and every i, after in @regret {
      after == (old @regret)[i] + fading.halved(made.estimated_gain(payoff, first, i), age)
    }
  }

  claim if succeeds { not @pending.has(choice) and @keeps_others(old self, choice) }
  claim if succeeds { @lone_payoffs.is_one_more(old @lone_payoffs, payoff) }

  @check_own(choice)
  made = @pending.get(choice) else fail :not_pending
  gains = made.gains_from_one(payoff, first: @lone_payoffs.first else payoff)
  @settle(choice, gains, made.halvings_before)
  @lone_payoffs.add(payoff)
}

// Stops waiting for a payoff that will never come, and frees what was kept for it.
pub fn Mixer.abandon(edit self, choice: Choice<Action>) fails Problem {
  claim if choice.mixer_id != @id { fails :another_mixer }
  claim succeeds == (old @pending).has(choice)
  claim if fails { identical(self, old self) }
  claim not @pending.has(choice) and @keeps_others(old self, choice) and @regret == old @regret

  @check_own(choice)
  if @pending.swap_remove(choice) is none { fail :not_pending }
}

// How many choices have been neither reported nor abandoned.
pub fn Mixer.pending_count(self) -> Size {
  claim result == @pending.size

  @pending.size
}

// The gain that has been missed so far by not playing each action. It's negative for an action that
// would have done worse.
pub fn Mixer.regrets(self) -> List<Amount> {
  claim result.size == @actions.size and every i, each in result { each.millionths == @regret[i] }

  @regret.map(millionths => Amount { millionths })
}

// The rival's best reply to the average or the recent odds, and what they earn against it.
// `payoffs[i][j]` is what action i is paid when the rival plays j.
pub fn Mixer.worst_case(
  self,
  payoffs: [List<Int>],
  unavailable: [Action] = [],
  judged: Judged = :average,
) -> WorstCase fails Problem {
  claim succeeds == (@fits(payoffs) and @leaves_a_choice(unavailable))
  claim if succeeds and judged is :average {
    game.is_worst(result, @average_odds(unavailable), payoffs)
  }

  claim if succeeds and judged is :recent {
    game.is_worst(result, @recent_odds(unavailable), payoffs)
  }

  if not @fits(payoffs) { fail :wrong_table_shape }
  game.worst_case(@odds_to_judge(judged, unavailable), payoffs)
}

// How much less the judged odds earn against the rival's best reply than the best possible odds
// of the available actions would. This solves the game, which is slow for a large table. To follow
// the progress there, call it once, and then compare its `game_value` with `worst_case`.
pub fn Mixer.exploitability(
  self,
  payoffs: [List<Int>],
  unavailable: [Action] = [],
  judged: Judged = :average,
) -> Exploitability fails Problem {
  claim succeeds == (@fits(payoffs) and @leaves_a_choice(unavailable))
  claim if succeeds and judged is :average {
    game.is_worst(result.worst_case, @average_odds(unavailable), payoffs)
  }

  claim if succeeds and judged is :recent {
    game.is_worst(result.worst_case, @recent_odds(unavailable), payoffs)
  }

  claim if succeeds {
    result.loss.millionths == result.game_value.millionths - result.worst_case.payoff.millionths
  }

  // The loss is never understated: no odds at all could gain more than that on the judged ones.
  claim if succeeds {
    reported = result.worst_case.payoff.millionths + result.loss.millionths
    result.loss.millionths >= 0 and not mix.can_beat(reported, @allowed(unavailable), payoffs)
  }

  // Nor is it overstated, except by rounding: some odds come within a millionth of the value.
  claim if succeeds {
    mix.can_beat(result.game_value.millionths - 1, @allowed(unavailable), payoffs)
  }

  if not @fits(payoffs) { fail :wrong_table_shape }
  game.exploitability(@odds_to_judge(judged, unavailable), @availability(unavailable), payoffs)
}

fn Mixer.odds_to_judge(self, judged: Judged, unavailable: [Action]) -> List<Share> fails Problem {
  match judged {
    :average => @average_odds(unavailable)
    :recent => @recent_odds(unavailable)
  }
}

fn Mixer.fits(self, payoffs: [List<Int>]) -> Bool {
  claim result
    == (payoffs.size == @actions.size
      and payoffs[0].size > 0
      and every row in payoffs { row.size == payoffs[0].size })

  payoffs.size == @actions.size and payoff_table.is_table(payoffs)
}

fn Mixer.check_own(self, choice: Choice<Action>) fails Problem {
  if choice.mixer_id != @id { fail :another_mixer }
}

fn Mixer.halve(edit self) {
  proved require @half_life is not none and @since_halving > 0

  for edit regret in @regret { regret /= 2 }
  for edit sum in @recent { sum /= 2 }
  @lone_payoffs.halve()
  @halving_count += 1
  @since_halving = 0
}

fn Mixer.settle(edit self, choice: Choice<Action>, take gains: List<Gain>, halvings_before: Size)
    fails Problem {
  proved require gains.size == @actions.size and halvings_before <= @halving_count

  spec times = old @halving_count - halvings_before

  claim if fails { identical(self, old self) }
  claim succeeds == every i, before in old @regret {
    (before + fading.halved((old gains)[i], times)).abs() <= max_regret
  }

  claim if succeeds {
    every i, after in @regret {
      after == (old @regret)[i] + fading.halved((old gains)[i], times)
    }
  }

  claim if succeeds { not @pending.has(choice) and @keeps_others(old self, choice) }

  fading.fade_all(edit gains, @halving_count - halvings_before)
  @regret = decision.add_gains(@regret, gains) else fail :regret_too_large
  _ = @pending.swap_remove(choice)
}

// Says of each action whether it may be chosen.
fn Mixer.availability(self, unavailable: [Action]) -> List<Bool> fails Problem {
  claim succeeds == @leaves_a_choice(unavailable)
  claim if succeeds { result == @allowed(unavailable) and result.has(true) }

  if unavailable.is_empty() { return List.filled(@actions.size, true) }

  // If a misspelled action were ignored, the one that was meant could still be chosen.
  known = Set.of(@actions)
  if unavailable.any(action => not known.has(action)) { fail :unknown_action }

  excluded = Set.of(unavailable)
  available = @actions.map(action => not excluded.has(action))
  if not available.has(true) { fail :nothing_available }
  available
}

// The claims above are written in terms of these definitions, which are never compiled.

internal spec fn Mixer.allowed(self, unavailable: [Action]) -> [Bool] {
  @actions.map(action => not unavailable.has(action))
}

internal spec fn Mixer.leaves_a_choice(self, unavailable: [Action]) -> Bool {
  (every action in unavailable { @actions.has(action) })
    and any action in @actions { not unavailable.has(action) }
}

internal spec fn Mixer.has_just_halved(self) -> Bool { @choice_count > 0 and @since_halving == 0 }

// This includes one that came just after the choice.
internal spec fn Mixer.halvings_since(self, choice: Choice<Action>) -> Int {
  made = @pending.get(choice) else return 0
  @halving_count - made.halvings_before
}

// Whether what's remembered of every choice but this one is as it was.
spec fn Mixer.keeps_others(self, before: Mixer<Action>, choice: Choice<Action>) -> Bool {
  every other: Choice<Action> {
    other == choice or identical(@pending.get(other), before.pending.get(other))
  }
}
