# Notes

## Open questions about the spec
None.

## Rules that must always hold
1. The odds always add up to exactly the total, and the random number picks each action exactly as often as its share says.
2. An action that's unavailable gets no share, and is never chosen.
3. Every available action gets the exploration floor, and the rest goes in proportion to positive regret. An action without positive regret gets none of it while an available one has higher regret.
4. A payoff is weighted by the odds in force when its action was chosen, however late it comes. What it adds is halved once for each halving that really came since, including one just after the choice.
5. A payoff never counts twice, and a call that's refused changes nothing.
6. The average odds are the average of the odds that the choices were really made with, floors included. A choice joins it when it's made, whether or not its payoff ever comes. It never fades, and has no floor of its own. It's scaled up to the available actions, and is even among them if none has ever had a share.
7. Neither the average nor the recent odds, in the whole shares that the mixer returns, are ever reported as less exploitable than they are.
8. A mixer never counts or abandons a choice that was made under another id.
9. Adding the same amount to every payoff, in all of a mixer's reports, changes no regret, no odds and no choice, with a half-life or without.
10. A halving comes just after a choice if, counting that one, at least H have been made since the last halving, or since the mixer was made. H is the half-life at that moment, and every choice counts, whatever becomes of it. So if H never changes, halvings follow the H-th choice, the 2H-th and so on, and an H that's set when it's already overdue brings only one. Without a half-life nothing fades, and the recent odds equal the average.
11. Setting the half-life changes no regret and no odds by itself, and doesn't start the count of choices again. Setting it to the value that it already has changes no later answer.

## Other rules
Regrets and baselines are kept in millionths of a payoff, and are rounded at the millionth.

- A share is rounded up or down by less than one, carrying the remainder along the list of actions. So two actions with the same regret can differ by one share, and three even actions get 333,333, 333,333 and 333,334.
- An available action's *part* in a choice is its shares beyond the floor, as they were at that choice. If the floors took every share, the parts are even. An action that was unavailable has none, and the report leaves its regret as it was.
- A full report adds to each available action's regret its payoff, less the mean of the payoffs weighted by the parts. That mean is rounded toward minus infinity. Which action was drawn doesn't matter.
- A lone payoff, less its baseline, is divided by its action's whole chance, floor included, and the chosen action gains that quotient. Every available action, the chosen one too, loses the exact quotient times the chosen action's fraction of all the parts. Each of the two amounts is rounded toward 0.
- A choice's baseline is the mean of the lone payoffs that had been accepted when it was made, as any halvings have left them, rounded toward minus infinity. If there were none, it's the first that's ever accepted, so that one changes no regret. Each accepted lone payoff joins the mean in full, however late.
- A halving comes too late to affect the odds or the baseline of the choice that it follows. It does three things:
  - It halves every regret, rounded toward 0, even one that's negative or whose action is unavailable. What a late report adds is rounded in the same way.
  - It replaces the lone payoffs in the mean by half as many, rounded up, each equal to that mean rounded down.
  - It halves each action's recent sum of shares, that choice's included, rounded down to a whole share. The recent odds come from these sums as the average comes from its own.
- Negative regret has to be worked off before the action is favored again.
- Whether a regret would leave an Int's range is judged after the report has faded, and a choice that's refused for it stays pending. The sum of the payoffs so far is never the reason. However old a choice is, a report settles it.
- If a new mixer's half-life is below 1 and something else is wrong too, the other reason is given.
- A later version may add a reason for a refusal, and a program that lists every reason then has to add it.
