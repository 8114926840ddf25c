# Notes

## Open questions about the spec
None.

## Rules that must always hold
1. The odds always add up to exactly the total, and the random number picks each action exactly as often as its share says.
2. An action that's unavailable gets no share, and is never chosen.
3. Every available action gets the exploration floor, and the rest goes in proportion to positive regret. An action without positive regret gets none of it while another has some.
4. A payoff is weighted by the odds in force when its action was chosen, however late it comes.
5. A payoff never counts twice, and a call that's refused changes nothing.
6. The average odds are the average of the odds that the choices were really made with.
7. The average is never reported as less exploitable than it is.
8. A mixer never counts or abandons a choice that was made under another id.
9. Adding the same amount to every payoff, in all of a mixer's reports, changes no regret, no odds and no choice.

## Other rules
- The total is fixed by the package, at 1,000,000 shares.
- A share is rounded up or down by less than one, carrying the remainder along the list of actions. So two actions with the same regret can differ by one share, and three even actions get 333,333, 333,333 and 333,334.
- An unavailable action's positive regret doesn't count as "another has some" in rule 3. If no available action has positive regret, the available ones share evenly.
- Payoffs are whole numbers, and any Int will do. Regret is kept in millionths of a payoff. A report that would take a regret beyond the range of an Int, either way, is refused, and its choice stays pending. None is refused because the payoffs add up to too much.
- A round in which an action was unavailable leaves that action's regret as it was.
- Negative regret is kept, and has to be worked off before the action is favored again. It stays exact, and stops at no limit. So an action that's always worse at last reaches the end of an Int's range, and every report that would lower it is refused from then on. That takes 9 million rounds if it's worse by 10^12 a round.
- When every payoff is reported, the missed gain is measured against the payoff to be expected from the odds of that choice, and not that of the action that happened to be drawn.
- A lone payoff, one that's reported without the others, is measured from a baseline. The payoff less the baseline is divided by its action's chance, rounded toward 0 at the millionth, and the other available actions are taken to have paid the baseline.
- A choice's baseline is fixed when the choice is made. It's the mean of the lone payoffs that the mixer had accepted by then, rounded toward minus infinity at the millionth. Full reports, abandoned choices and refused calls add nothing to the mean.
- If the mixer had accepted none by then, the baseline is the first lone payoff that it ever accepts. That first one changes no regret, though it settles its choice and joins the mean.
- A lone payoff is accepted with a floor of 0, though an action can then be shut out for good.
- A pending choice never expires, and reports may come in any order.
- A choice joins the average when it's made, whether or not its payoff ever comes. The average includes the exploration that was played, but has no floor of its own. If none of the available actions has ever had a share, as before the first choice, it's even among them.
- There's one average for all sets of available actions, scaled up to the available ones, and it needn't be good play in the smaller game. A caller can keep a mixer for each set.
- The payoff table holds our payoffs, and the rival is taken to do whatever hurts us most. Exploitability is what the best possible odds guarantee, less what the average odds guarantee. The rival's own payoffs play no part.
- The average in rule 7 is the one in whole shares, which `average_odds` returns, and not the exact mean before rounding. Odds of a third are judged as 333,333 shares, so where a third would lose 1,000,000 a round, the loss is reported as 999,999.
- If several of the rival's replies are equally bad for us, the first is named.
- When actions are unavailable, exploitability is that of the smaller game without them.
