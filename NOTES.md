# Notes

## Open questions
- **Do several players share one ward?** The spec says "players divide" the lanes. Here each game
  belongs to one player, who divides the lanes among the carts. A class can start from one seed, and
  then everyone gets the same ward and the same mornings.
- **Is a knock that nobody answers a missed visit?** Here it is, though a milder one, if the cart
  came at an hour when that household is never in. A household that's away for the whole day
  experiences nothing, whether or not the cart came.

## Rules that must always hold
1. A cart never carries more than it holds.
2. A trip to unload takes its full walking time, there and back.
3. Every bag is collected or remains at its household.
4. A household's habits change only through the visits and missed visits that it experienced.
5. A plan gives every lane to exactly one cart.
6. A weekly report adds up what happened on its days, and nothing else.
7. Nobody else can see or change my game, and a day that I've played is never lost or rewritten.
