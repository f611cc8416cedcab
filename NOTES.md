# Notes

## Rules that must always hold
1. A cart never carries more than it holds.
2. A trip to unload takes its full walking time, there and back.
3. Every bag is collected or remains at its household.
4. A household's habits change only through the visits and missed visits that it experienced.
5. A plan gives every lane to exactly one cart, on every morning, whoever is absent.
6. Cover changes nothing on a morning when no collector is absent, and a plan without cover is
   played by its walks alone.
7. Playing never changes the standing plan.
8. The books add up. A weekly report sums what happened on its days, and nothing else. In any day or
   week that has lane figures, the lanes' counts, weights and fees sum to exactly its totals.
9. No week that has lane figures meets the goal while a lane is neglected in it.
10. Nobody else can see or change my game.
11. A saved game only goes forward. Its habits, bags and books change only by playing days, and while
    I can see it, no played day or lane figure of it is lost or rewritten.
12. Deleting takes all that was asked for and harms nothing else: an account's games all go with it,
    and a game goes without touching another. No one change deletes more than one game, or more than
    a week of its days.
13. No account is deleted without its password.
14. However full play has made the server, I can delete my games, and that makes room.

## Other rules that a player would notice
Accounts and games:
- A game lasts at most 52 weeks, and can be played on after its goal is met.
- A deleted game or account is gone at once, and the game no longer counts toward its player's 20. What
  it held is erased afterward, in the background, and that goes on after a restart.
- The room for games is shared by all players, and whoever plays first gets it. On a full server, a
  change that makes a game no larger is still saved, and a week that doesn't fit is refused whole.
- A preview is exact, and so gives away who will be home.
- A log's `day` or the lanes' `week` gets 400 if it's empty, or doesn't fit in 64 bits.

A morning's round:
- About one day in 6 is rainy, one in 25 has a collector absent, and one in 20 is a festival, with half
  as much waste again. A household is away about one day in 30.
- A household that isn't away adds one bag a day. The cart takes all of its bags, oldest first, for
  one fee.
- A collector who set off for a door before 11:00 still knocks and talks there, and finishes a trip
  that began before then. If the cart fills up later, the bags that don't fit stay, and the visit
  counts as missed, with no fee.
- A household waits while the cart unloads. One that answers at 08:29 and leaves at 08:30 still hands
  over its bags, pays and has its talk when the cart is back at 08:50.
- A first collection is always on time. After each later one, the time that a household expects moves
  halfway to that of the knock.
- A talk happens on every day that it's in the plan, but only after a collection. A household that's
  listed twice gets one.
- A cart's cover may list lanes of its own walk. They're kept as sent, and don't count as taken on twice.

The books:
- A household that's away isn't due a visit, and a lane that was due no visit isn't neglected.
- Percentages round down, a cart's daily sales of clean and of soiled waste each round down to the
  paisa, and hours round to the nearest hundredth.
- A visit that was cut short is no collection, so its household can still be left out. The bags that
  it took count in the lane's weights on that day.
- A lane's knocks include those at households that were away, and its waiting bags include theirs.
