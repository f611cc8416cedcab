# Reviews

## 2027-01-09, at 31d9399 (after cover was added)

**No bug found.**

### What I tried, on the built server
- **The rules.** I checked 9,912 days of 150 games against a separate model, in all three sizes, with
  random walks, talks and cover that changed during play. They had 393 absences, 1,544 covered lanes
  and 637 visits cut short. Knock and trip times, habits, waiting bags, lanes, weekly sums, neglect
  and the goal all agreed, and each preview matched its day's log.
- **Odd requests.** Null, misspelled, repeated and huge fields, bad lane names, and days, weeks, seeds
  and households at and past their limits. Bad values got 400 or 404, except that an empty or
  misspelled `?day` is ignored, and the log then shows the latest day, with its number.
- **Callers.** Strangers on every game route, a deleted name taken again, retries with one key (at
  once, and across a kill), 130 plays of one game from 16 callers, 40 new games racing for 20 places,
  and a kill during play. No day was lost, played twice or shown to another player.
- **Stored data.** Games of 0 to 364 days, saved by the builds from before lanes and before cover,
  kept their logs, and the unfinished ones played on. A linked data folder works, and a second server
  on one folder is refused. With files cut short, removed or changed, the server refused to start,
  answered 500 `damaged` for the affected day, or answered as before.
- **The largest input.** A large ward's worst year, with a cover that nearly fills a request, took at
  most 26 ms a week.

### For the owner to decide
1. **Should a player be warned of a very hard ward?** NOTES.md says that nothing checks that a seed's
   goal can be met, and a game started without a seed can get any. From seeds 0 to 399, I picked the
   wards with the most work for each cart, searched for good walks, and played those for 52 weeks,
   with no talks or cover. Small 22 won in week 13, and a typical medium ward, 103, in week 11. Medium
   271 and large 277 never won. That doesn't show that they can't be, but a trainee there could fall
   far short of README.md's "Seven is good" through no fault of their own. A list of tried seeds for
   classes would help.
2. **May two carts cover one lane?** This is NOTES.md's open question. With seed 2 and size medium,
   `"cover": [["C1-C2"], [], ["C1-C2"]]` gets 400 `lane_repeated`, and the plan stays. Nothing is lost,
   but the ticket doesn't list that refusal.
3. **Should a covered visit move the time that a household expects?** It does, as the ticket's "habits
   work there as on any lane" implies. In the ticket's case 5, the first household on C1-C2 is
   collected at 09:30 on day 2, and then expects the cart at 08:21. So its usual visits, at 07:14 and
   07:12 on days 3 and 4, earn no trust. README.md doesn't mention this cost of cover.

Anyone who can reach the server can still sign up: 50 accounts in a row were accepted. The owner has
already settled that, and README.md warns of it.
