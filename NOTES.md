# Notes

## Open questions
None.

## Rules that must always hold
1. A cart never carries more than it holds.
2. A trip to unload takes its full walking time, there and back.
3. Every bag is collected or remains at its household.
4. A household's habits change only through the visits and missed visits that it experienced.
5. A plan gives every lane to exactly one cart, on every morning, whoever is absent.
6. A weekly report adds up what happened on its days, and nothing else.
7. Nobody else can see or change my game, and a day that I've played is never lost or rewritten.
8. A saved game only goes forward: its habits, bags and books change only by playing days.
9. A deleted account's games are all deleted. No one change deletes more than one game, or more than
   a week of its days.
10. The lanes add up to the ward. For any day or week that has lane figures, their counts, weights and
    fees sum to exactly its totals.
11. No week that has lane figures meets the goal while a lane is neglected in it.
12. A played day's lane figures never change, whatever is planned or played later.
13. Cover changes nothing on a morning when no collector is absent, and a plan without cover is
    played by its walks alone.
14. Playing never changes the standing plan.
15. No account is deleted without its password.
16. Deleting one game never harms another, and a game that I can still see has all of its days.
17. However full play has made the server, I can delete my games, and that makes room.

## Other rules that a player would notice
- A game has one player. A class can start from one seed, and then everyone gets the same ward and the
  same mornings.
- A game lasts at most 52 weeks, and can be played on after its goal is met. A player keeps at most
  20 games, and has to delete one to start another.
- Deleting an account ends it at once, and its games are deleted afterward, in the background.
- The room for games is shared by all players, and whoever plays first gets it. On a full server, a
  change that makes a game no larger is still saved, and a week that doesn't fit is refused whole.
- A deleted game is gone at once, and no longer counts toward the 20. Its days are erased afterward,
  in the background, and that goes on after a restart.
- A household that isn't away adds one bag a day. The cart takes all of its bags, oldest first, for
  one fee.
- A collector who set off for a door before 11:00 still knocks and talks there, and finishes a trip
  that began before then. If the cart fills up later, the bags that don't fit stay, and the visit
  counts as missed, with no fee.
- A household waits while the cart unloads. One that answers at 08:29 and leaves at 08:30 still hands
  over its bags, pays and has its talk when the cart is back at 08:50.
- A first collection is always on time. After each later one, the time that a household expects moves
  halfway to that of the knock.
- A talk happens on every day that it's in the plan, but only after a collection. A household that's
  listed twice gets one.
- An absent collector's lanes are missed unless they're in another cart's cover. Playing a whole week
  doesn't stop to ask.
- A covered lane belongs to the cart that took it on for that day, even if the shift ends first. It
  counts in that cart's figures, and none of its missed visits are `absent`.
- A cart's cover may list lanes of its own walk. They're kept as sent and always passed over, so they
  don't count as taken on twice.
- About one day in 6 is rainy, one in 25 has a collector absent, and one in 20 is a festival, with half
  as much waste again. A household is away about one day in 30.
- A preview is exact, and so gives away who will be home.
- A household that's away isn't counted as due a visit. Percentages round down, a cart's daily sales
  of clean and of soiled waste each round down to the paisa, and hours round to the nearest hundredth.
- A lane is neglected in a week if under 70% of its due visits ended in a collection, or if a household
  that was due a visit had no collection at all. One that was due no visit isn't neglected. During a
  week, that's judged on the days so far.
- A visit that was cut short is no collection, so its household can still be left out. The bags that
  it took count in the lane's weights on that day.
- A lane's knocks include those at households that were away, and its waiting bags include theirs.
- Days that were played before lanes were reported have no lane figures. Nor has a week that holds
  such a day, and it's judged without its lanes.
- A log's `day` or the lanes' `week` gets 400 if it's empty, or doesn't fit in 64 bits.
