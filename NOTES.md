# Notes

## Open questions
- **Do several players share one ward?** The spec says "players divide" the lanes. Here each game
  belongs to one player, who divides the lanes among the carts. A class can start from one seed, and
  then everyone gets the same ward and the same mornings.
- **Is a knock that nobody answers a missed visit?** Here it is, though a milder one, if the cart
  came at an hour when that household is never in. A household that's away for the whole day
  experiences nothing, whether or not the cart came.
- **Does a household wait while the cart goes to unload?** Here it does. One that answers at 08:29
  and leaves at 08:30 still hands over its bags, pays and has its talk when the cart is back at
  08:50. The alternative is to check again who's home, and count that visit as missed.
- **Will strangers be able to reach the server?** Here anyone may sign up, and only a player's games
  are limited. One account can fill 180 MB of memory in half a minute, or keep the disk writing 60 MB
  a second by replanning. A public server needs a limit on members, and on how often each may write.

## Rules that must always hold
1. A cart never carries more than it holds.
2. A trip to unload takes its full walking time, there and back.
3. Every bag is collected or remains at its household.
4. A household's habits change only through the visits and missed visits that it experienced.
5. A plan gives every lane to exactly one cart.
6. A weekly report adds up what happened on its days, and nothing else.
7. Nobody else can see or change my game, and a day that I've played is never lost or rewritten.
8. A saved game only goes forward: its habits, bags and books change only by playing days.
9. A deleted account's games are all deleted, and no one change deletes more than one game.

## Other rules that a player would notice
- A game lasts at most 52 weeks, and can be played on after its goal is met. A player keeps at most
  20 games, and has to delete one to start another.
- Deleting an account ends it at once, and its games are deleted afterward, in the background.
- Wards differ in how hard they are, and nothing checks that a seed's goal can be met.
- A household that isn't away adds one bag a day. The cart takes all of its bags, oldest first, for
  one fee.
- A collector who set off for a door before 11:00 still knocks and talks there, and finishes a trip
  that began before then. If the cart fills up later, the bags that don't fit stay, and the visit
  counts as missed, with no fee.
- A first collection is always on time. After each later one, the time that a household expects moves
  halfway to that of the knock.
- A talk happens on every day that it's in the plan, but only after a collection. A household that's
  listed twice gets one.
- An absent collector's lanes are missed unless the player gives them to other carts. Playing a whole
  week doesn't stop to ask.
- About one day in 6 is rainy, one in 25 has a collector absent, and one in 20 is a festival, with half
  as much waste again. A household is away about one day in 30.
- A preview is exact, and so gives away who will be home.
- A household that's away isn't counted as due a visit. Percentages round down, a cart's daily sales
  of clean and of soiled waste each round down to the paisa, and hours round to the nearest hundredth.
