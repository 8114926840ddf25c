# Notes

## Open questions about the spec
- **What is the missed gain measured against when every payoff is reported?** We use the payoff to be expected from the odds of that choice, and not that of the action that happened to be drawn. The two agree on average, and the first has no noise from the draw.
- **Does an unavailable action's positive regret count as "another has some"?** No, or there might be nobody to give the shares to. If no available action has positive regret, the available ones share evenly.
- **What does "exploitable" mean with only one player's odds?** The table holds our payoffs, and the rival is taken to do whatever hurts us most. Exploitability is what the best possible odds guarantee, less what the average odds guarantee. The rival's own payoffs play no part.
- **Is "the average" in rule 7 the one in whole shares, or the exact mean before rounding?** The one in whole shares, which `average_odds` returns and a user can play. The exact mean can be a little more or less exploitable: odds of a third are judged as 333,333 shares, so where a third would lose 1,000,000 a round, the loss is reported as 999,999.
- **Is the total fixed by the package or by the user?** By the package, at 1,000,000.

## Rules that must always hold
1. The odds always add up to exactly the total, and the random number picks each action exactly as often as its share says.
2. An action that's unavailable gets no share, and is never chosen.
3. Every available action gets the exploration floor, and the rest goes in proportion to positive regret. An action without positive regret gets none of it while another has some.
4. A payoff is weighted by the odds in force when its action was chosen, however late it comes.
5. A payoff never counts twice, and a call that's refused changes nothing.
6. The average odds are the average of the odds that the choices were really made with.
7. The average is never reported as less exploitable than it is.

## Other rules
- A share is rounded up or down by less than one, carrying the remainder along the list of actions. So two actions with the same regret can differ by one share, and three even actions get 333,333, 333,333 and 333,334.
- Payoffs are whole numbers, and any Int will do. Regret is kept in millionths of a payoff. A report that would take a regret beyond the range of an Int, either way, is refused, and its choice stays pending.
- A round in which an action was unavailable leaves that action's regret as it was.
- Negative regret is kept, and has to be worked off before the action is favored again.
- A lone payoff is divided by its action's chance, rounded toward 0 at the millionth, and the other available actions are taken to have paid 0.
- A pending choice never expires, and reports may come in any order.
- A choice joins the average when it's made, whether or not its payoff ever comes. The average includes the exploration that was played, but has no floor of its own. If none of the available actions has ever had a share, as before the first choice, it's even among them.
- If several of the rival's replies are equally bad for us, the first is named.
- When actions are unavailable, exploitability is that of the smaller game without them.
