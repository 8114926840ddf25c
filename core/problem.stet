// Why a call was refused. A call that's refused changes nothing.

import ./odds { total_shares }

pub type Problem =
  | no_actions
  | too_many_actions
  | repeated_action
  | floor_too_high
  | unknown_action
  | nothing_available
  | another_mixer
  | not_pending
  | wrong_payoff_count
  | regret_too_large
  | wrong_table_shape
  | half_life_too_short

pub Problem is Shown {
  fn text(self) -> Text {
    match self {
      :no_actions => "there has to be at least one action"
      :too_many_actions => "there are more actions than the {total_shares} shares"
      :repeated_action => "an action is listed twice"
      :floor_too_high => "the actions' floors add up to more than the {total_shares} shares"
      :unknown_action => "an unavailable action isn't one of the mixer's actions"
      :nothing_available => "every action is unavailable"
      :another_mixer => "this choice was made by a mixer with another id"
      :not_pending => "the mixer isn't waiting for this choice's payoff"
      :wrong_payoff_count => "there has to be one payoff for each action"
      :regret_too_large => "this payoff would take a regret beyond the range of an Int"
      :wrong_table_shape => "the table needs a row for each action, all as long and none empty"
      :half_life_too_short => "the half-life has to be at least one choice"
    }
  }
}
