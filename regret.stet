// Adjusts the odds of each action by regret matching, for repeated decisions against a rival who
// adapts.

pub module

must only panic explicitly

import ./core/odds { Score }
import ./core/problem

// Odds always add up to exactly this.
pub const total_shares = odds.total_shares

pub type Share = odds.Share
pub type Roll = odds.Roll
pub type Problem = problem.Problem

// One player in one repeated decision. Every list that it takes or returns with an item for each
// action is in the order of `actions`.
pub type Mixer<Action: Key + Copy + Owned> {
  pub readonly actions: List<Action>,
  pub readonly floor: Share,
  regret: List<Score>,  // In millionths of a payoff.
}
  claim 1 <= @actions.size <= total_shares and @floor * @actions.size <= total_shares
  claim @regret.size == @actions.size

// `floor` is the exploration floor: the shares that each available action gets whatever its regret.
pub fn Mixer.new(actions: [Action], floor: Share) -> Mixer<Action> fails Problem {
  claim succeeds
    == (1 <= actions.size <= total_shares
      and floor * actions.size <= total_shares
      and Set.of(actions).size == actions.size)
  claim if succeeds { result.actions == actions and result.floor == floor }
  claim if succeeds {
    every regret in result.regret { regret == 0 }
  }

  if actions.is_empty() { fail :no_actions }
  if actions.size > total_shares { fail :too_many_actions }
  if floor * actions.size > total_shares { fail :floor_too_high }
  if Set.of(actions).size < actions.size { fail :repeated_action }
  Mixer { actions, floor, regret: List<Score>.filled(actions.size, 0) }
}

// The odds that a choice would be made with now.
pub fn Mixer.current_odds(self, unavailable: [Action] = []) -> List<Share> fails Problem {
  claim succeeds == @leaves_a_choice(unavailable)
  claim if succeeds {
    result.size == @actions.size and result.sum() == total_shares
  }

  claim if succeeds {
    odds.is_matched(result, @regret, @allowed(unavailable), @floor)
  }

  claim if succeeds {
    every i, share in result {
      if unavailable.has(@actions[i]) { share == 0 } else { share >= @floor }
    }
  }

  odds.from_scores(@regret, @availability(unavailable), @floor)
}

// Says of each action whether it may be chosen.
fn Mixer.availability(self, unavailable: [Action]) -> List<Bool> fails Problem {
  claim succeeds == @leaves_a_choice(unavailable)
  claim if succeeds { result == @allowed(unavailable) and result.has(true) }

  if unavailable.is_empty() { return List.filled(@actions.size, true) }

  // If a misspelled action were ignored, the one that was meant could still be chosen.
  known = Set.of(@actions)
  if unavailable.any(action => not known.has(action)) { fail :unknown_action }

  excluded = Set.of(unavailable)
  available = @actions.map(action => not excluded.has(action))
  if not available.has(true) { fail :nothing_available }
  available
}

// The claims above are written in terms of these definitions, which are never compiled.

spec fn Mixer.allowed(self, unavailable: [Action]) -> [Bool] {
  @actions.map(action => not unavailable.has(action))
}

spec fn Mixer.leaves_a_choice(self, unavailable: [Action]) -> Bool {
  (every action in unavailable { @actions.has(action) })
    and any action in @actions { not unavailable.has(action) }
}
