# Notes

## Open questions about the spec
None.

## Rules that must always hold
1. The odds always add up to exactly the total, and the random number picks each action exactly as often as its share says.
2. An action that's unavailable gets no share, and is never chosen.
3. Every available action gets the exploration floor, and the rest goes in proportion to positive regret. An action without positive regret gets none of it while an available one has higher regret.
4. A payoff is weighted by the odds in force when its action was chosen, however late it comes. With a half-life it fades by the age of its choice, which is the number of halvings since, whenever it's reported.
5. A payoff never counts twice, and a call that's refused changes nothing.
6. The average odds are the average of the odds that the choices were really made with.
7. Neither the average nor the recent odds are ever reported as less exploitable than they are.
8. A mixer never counts or abandons a choice that was made under another id.
9. Adding the same amount to every payoff, in all of a mixer's reports, changes no regret, no odds and no choice, with a half-life or without.
10. Without a half-life nothing fades, and the recent odds equal the average.
11. Setting the half-life changes no regret and no odds by itself, and setting it to the value that it already has changes no later answer.
12. If a mixer's half-life is H and is never changed, its halvings come just after the H-th choice, the 2H-th and so on.

## Other rules
- The total is fixed by the package, at 1,000,000 shares.
- A share is rounded up or down by less than one, carrying the remainder along the list of actions. So two actions with the same regret can differ by one share, and three even actions get 333,333, 333,333 and 333,334.
- If no available action has positive regret, the shares beyond the floor go to the available one with the highest regret, or evenly to those that tie for it. An unavailable action's regret plays no part.
- Payoffs are whole numbers, and any Int will do. Regret is kept in millionths of a payoff. A report that would take a regret beyond the range of an Int, either way, even after what it adds has faded, is refused, and its choice stays pending. None is refused because the payoffs add up to too much.
- The report of a round in which an action was unavailable leaves that action's regret as it was.
- Negative regret is kept, and has to be worked off before the action is favored again. Without a half-life it stays exact, and stops at no limit. So an action that's always worse at last reaches the end of an Int's range, and every report that would lower it is refused from then on. That takes 9 million rounds if it's worse by 10^12 a round.
- An available action's *part* in a choice is its shares beyond the floor, divided by all such shares, as they were at that choice. If the floors took every share, the parts are even.
- A full report adds to each available action's regret its payoff, less the mean of the payoffs weighted by the parts. That mean is rounded toward minus infinity at the millionth. Which action happened to be drawn doesn't matter.
- A lone payoff, one that's reported without the others, is measured from a baseline. The payoff less the baseline is divided by its action's whole chance, floor included, and the chosen action gains that quotient. Every available action, the chosen one too, loses the exact quotient times the chosen action's part. Each of the two amounts is rounded toward 0 at the millionth.
- A choice's baseline is fixed when the choice is made. It's the mean of the lone payoffs that the mixer had accepted by then, as any halvings have left them, rounded toward minus infinity at the millionth. Full reports, abandoned choices and refused calls add nothing to the mean.
- If the mixer had accepted none by then, the baseline is the first lone payoff that it ever accepts. That first one changes no regret, though it settles its choice and joins the mean.
- A lone payoff is accepted with a floor of 0, though an action can then be shut out for good.
- A pending choice never expires, and reports may come in any order.
- A choice joins the average when it's made, whether or not its payoff ever comes. The average includes the exploration that was played, but has no floor of its own. If none of the available actions has ever had a share, as before the first choice, it's even among them.
- There's one average for all sets of available actions, scaled up to the available ones, and it needn't be good play in the smaller game. A caller can keep a mixer for each set.
- The payoff table holds our payoffs, and the rival is taken to do whatever hurts us most. Exploitability is what the best possible odds guarantee, less what the odds that are judged guarantee. The rival's own payoffs play no part.
- The odds in rule 7 are those in whole shares, which `average_odds` and `recent_odds` return, and not the exact mean before rounding. Odds of a third are judged as 333,333 shares, so where a third would lose 1,000,000 a round, the loss is reported as 999,999.
- If several of the rival's replies are equally bad for us, the first is named.
- When actions are unavailable, exploitability is that of the smaller game without them.
- The half-life can be set at any time to any Int from 1 up, even if the mixer was made without one, but it can't be taken away. One below 1 is refused, for the same reason as when a mixer is made.
- A halving comes just after a choice if, counting that one, at least H choices have been made since the last halving, or since the mixer was made if there has been none. H is the half-life at that moment. That choice is made with the odds and baseline from before it. Every choice counts, whatever becomes of it, but a refused call doesn't.
- Setting the half-life is never a halving, and doesn't start the count of choices again. If the new one is already overdue, one halving comes just after the next choice, and none are made up for the past.
- A halving halves every regret, rounded toward 0 at the millionth, even one that's negative or whose action is unavailable.
- It replaces the lone payoffs in the mean by half as many, rounded up, each equal to that mean rounded down to a millionth. Pending choices stay pending, with their odds and baselines.
- What a report adds to each regret is halved once for each halving since its choice was made, including one just after it, and is rounded toward 0 at the millionth. Only the halvings that really came count, whatever the half-life was then or is now. However old the choice is, the report settles it, and a lone payoff joins the mean in full.
- Each action has a recent sum. A choice adds its shares to it, and a halving then halves it, rounded down to a whole share. The recent odds come from these sums as the average comes from its own, which never fade.
- If a new mixer's half-life is below 1 and something else is wrong too, the other reason is given.
- A later version may add a reason for a refusal, and a program that lists every reason then has to add it.
