// Adjusts the odds of each action by regret matching, for repeated decisions against a rival who
// adapts.

pub module

must only panic explicitly

import ./core/odds

// Odds always add up to exactly this.
pub const total_shares = odds.total_shares

pub type Share = odds.Share
pub type Roll = odds.Roll
