# Notes

## Open questions about the spec
- **Should `report_payoff` be refused when the floor is 0?** It's accepted, and an action can then be shut out for good. Given wins of 1 and losses of 0, the mixer favored an action that wins 30% of the time over one that wins 70% in 29 of 100 runs. Refusing would also stop a caller who mostly uses `report_all`, and sometimes has only one payoff.
- **Should negative regret stop at a limit?** It doesn't, so an action that's always worse at last reaches the end of an Int's range, and every report that would lower it is refused from then on. That takes 9 million rounds if it's worse by 10^12 a round, and 9 if by 10^18. Stopping at the limit would keep the mixer learning, but the regret would no longer be exact.
- **Should each set of available actions have an average of its own?** There's one average over all rounds, scaled up to the available actions, and it needn't be good play in the smaller game. When two mixers played a rock, paper, scissors with scissors unavailable in every other round, the average without scissors still lost 0.35 a round after a million. A caller can keep a mixer for each set.
- **What is the missed gain measured against when every payoff is reported?** We use the payoff to be expected from the odds of that choice, and not that of the action that happened to be drawn. The two agree on average, and the first has no noise from the draw.
- **Does an unavailable action's positive regret count as "another has some"?** No, or there might be nobody to give the shares to. If no available action has positive regret, the available ones share evenly.
- **What does "exploitable" mean with only one player's odds?** The table holds our payoffs, and the rival is taken to do whatever hurts us most. Exploitability is what the best possible odds guarantee, less what the average odds guarantee. The rival's own payoffs play no part.
- **Is "the average" in rule 7 the one in whole shares, or the exact mean before rounding?** The one in whole shares, which `average_odds` returns and a user can play. The exact mean can be a little more or less exploitable: odds of a third are judged as 333,333 shares, so where a third would lose 1,000,000 a round, the loss is reported as 999,999.
- **Is the total fixed by the package or by the user?** By the package, at 1,000,000.

## Rules that must always hold
1. The odds always add up to exactly the total, and the random number picks each action exactly as often as its share says.
2. An action that's unavailable gets no share, and is never chosen.
3. Every available action gets the exploration floor, and the rest goes in proportion to positive regret. An action without positive regret gets none of it while another has some.
4. A payoff is weighted by the odds in force when its action was chosen, however late it comes.
5. A payoff never counts twice, and a call that's refused changes nothing.
6. The average odds are the average of the odds that the choices were really made with.
7. The average is never reported as less exploitable than it is.
8. A mixer never counts or abandons a choice that was made under another id.
9. Adding the same amount to every payoff, in all of a mixer's reports, changes no regret, no odds and no choice.

## Other rules
- A share is rounded up or down by less than one, carrying the remainder along the list of actions. So two actions with the same regret can differ by one share, and three even actions get 333,333, 333,333 and 333,334.
- Payoffs are whole numbers, and any Int will do. Regret is kept in millionths of a payoff. A report that would take a regret beyond the range of an Int, either way, is refused, and its choice stays pending. None is refused because the payoffs add up to too much.
- A round in which an action was unavailable leaves that action's regret as it was.
- Negative regret is kept, and has to be worked off before the action is favored again.
- A lone payoff, one that's reported without the others, is measured from a baseline. The payoff less the baseline is divided by its action's chance, rounded toward 0 at the millionth, and the other available actions are taken to have paid the baseline.
- A choice's baseline is fixed when the choice is made. It's the mean of the lone payoffs that the mixer had accepted by then, rounded toward minus infinity at the millionth. Full reports, abandoned choices and refused calls add nothing to the mean.
- If the mixer had accepted none by then, the baseline is the first lone payoff that it ever accepts. That first one changes no regret, though it settles its choice and joins the mean.
- A pending choice never expires, and reports may come in any order.
- A choice joins the average when it's made, whether or not its payoff ever comes. The average includes the exploration that was played, but has no floor of its own. If none of the available actions has ever had a share, as before the first choice, it's even among them.
- If several of the rival's replies are equally bad for us, the first is named.
- When actions are unavailable, exploitability is that of the smaller game without them.
