# Reviews

## 2027-01-09, at df7feed (a second look, where the review below didn't go)

### Bug: once games fill the memory, finished games can't be deleted to make room
**Input.** Start the built server on an empty folder, with `STET_MEMORY=256M`. Sign up players, and
have each start 20 games of `{"seed": 91, "size": "large"}`, playing each for 52 weeks with the plan
that it comes with. Retry a refused week after 2 seconds, and stop when one is refused four times in a
row. That came in game 81 or 82, after a few minutes. Then:
1. As the first player, send `DELETE /games/:id` for a finished game.
2. As that player, send `DELETE /me`.

**The right answer.** It's fair for a full server to refuse more play. But deleting is the only way that
anyone has to make room, so step 1 should get 204, and step 2 should delete the games. NOTES.md's rule 9
says "A deleted account's games are all deleted", and README.md gives 256 MB as enough to delete such
an account.

**What it did.**
1. It answered 507 `memory`, and the game stayed, both before and after a restart. In one run I tried
   all 81 games after a restart, and each got 507. A small game with no days played could be deleted.
2. It answered 204, but didn't finish deleting the games. Every 2 seconds the log said
   "members.clean_up_removed is stuck … it ran out of memory", for the 2 minutes that I watched, and for
   90 seconds more after a restart. That stopped once I restarted it with `STET_MEMORY=2G`. In another
   run, a restart alone was enough.

A higher limit only puts it off. With all lanes given to cart 1 and a talk at every door, so that bags
pile up, 17 games filled 256 MB, 40 filled 512 MB and 87 filled 1 GB. At the first two sizes a deletion
did work before a restart, but at all three it got 507 after one, and step 2 didn't free the server.
At 512 MB another player then got 507 for logging in and for playing a day, until the limit was raised.

I saw no played day lost. With no `STET_MEMORY` or container limit, it would take enough games to fill
most of the machine's memory, which I didn't try.

### What else I tried, and found right
- **Accounts.** Names and passwords in Marathi, with spaces, in another case and at their limits, 16
  sign-ups racing for one name, wrong passwords, and a logout followed by a kill. One idempotency key
  across routes, games, sessions and players.
- **3,000 wards,** in all sizes, with seeds up to the largest. Each map showed every lane's cart, order,
  direction, kind and length, half of them under random plans. Over 9,378 days, each morning was as
  announced, and rain, festivals, absences and days away came about as often as NOTES.md says.
- **Clearing a backlog.** In the largest of 4,000 wards (seed 2273, 525 households), I let 132,312 bags
  pile up, and then played 84 days with the usual plan. Every household's bags added up on every day,
  no load passed 40 kg, and no day took over 32 ms.
- **A class of 60** signed up at once, and played a year each in a large ward at once. No request was
  refused or took a second, and all got the same reports. Thirty then deleted their games at once.
- **The data folder replaced while in use.** Writes got 503, so no week was reported saved and then lost.
- **In simulation:** a full disk and its recovery, a retry after 23 hours and a kill, and a session
  that expired.

### For the owner to decide
1. **How should a backup be made?** README.md says to keep one, but not how. I copied the data folder
   with `cp -a` five times while the class played, and the server refused to start from four of the
   copies, since a file was missing. A copy of a stopped server's folder worked.
2. **Should a wrong password stop `DELETE /me`?** For ten minutes after logging in, no password is
   needed, and even `{"password": "wrong wrong"}` gets 204 and deletes the account for good. Later it
   gets 403. The ten minutes are deliberate, but neither README.md nor NOTES.md mentions them.
3. **What should a player do who forgets their password?** No route changes or resets one. A session
   ends after 30 days, and their games are then out of reach, and can't be deleted either.

## 2027-01-09, at 31d9399 (after cover was added)

**No bug found.**

### What I tried, on the built server
- **The rules.** I checked 9,912 days of 150 games against a separate model, in all three sizes, with
  random walks, talks and cover that changed during play. They had 393 absences, 1,544 covered lanes
  and 637 visits cut short. Knock and trip times, habits, waiting bags, lanes, weekly sums, neglect
  and the goal all agreed, and each preview matched its day's log.
- **Odd requests.** Null, misspelled, repeated and huge fields, bad lane names, and days, weeks, seeds
  and households at and past their limits. Bad values got 400 or 404, except that an empty or
  misspelled `?day` is ignored, and the log then shows the latest day, with its number.
- **Callers.** Strangers on every game route, a deleted name taken again, retries with one key (at
  once, and across a kill), 130 plays of one game from 16 callers, 40 new games racing for 20 places,
  and a kill during play. No day was lost, played twice or shown to another player.
- **Stored data.** Games of 0 to 364 days, saved by the builds from before lanes and before cover,
  kept their logs, and the unfinished ones played on. A linked data folder works, and a second server
  on one folder is refused. With files cut short, removed or changed, the server refused to start,
  answered 500 `damaged` for the affected day, or answered as before.
- **The largest input.** A large ward's worst year, with a cover that nearly fills a request, took at
  most 26 ms a week.

### For the owner to decide
1. **Should a player be warned of a very hard ward?** NOTES.md says that nothing checks that a seed's
   goal can be met, and a game started without a seed can get any. From seeds 0 to 399, I picked the
   wards with the most work for each cart, searched for good walks, and played those for 52 weeks,
   with no talks or cover. Small 22 won in week 13, and a typical medium ward, 103, in week 11. Medium
   271 and large 277 never won. That doesn't show that they can't be, but a trainee there could fall
   far short of README.md's "Seven is good" through no fault of their own. A list of tried seeds for
   classes would help.
2. **May two carts cover one lane?** This is NOTES.md's open question. With seed 2 and size medium,
   `"cover": [["C1-C2"], [], ["C1-C2"]]` gets 400 `lane_repeated`, and the plan stays. Nothing is lost,
   but the ticket doesn't list that refusal.
3. **Should a covered visit move the time that a household expects?** It does, as the ticket's "habits
   work there as on any lane" implies. In the ticket's case 5, the first household on C1-C2 is
   collected at 09:30 on day 2, and then expects the cart at 08:21. So its usual visits, at 07:14 and
   07:12 on days 3 and 4, earn no trust. README.md doesn't mention this cost of cover.

Anyone who can reach the server can still sign up: 50 accounts in a row were accepted. The owner has
already settled that, and README.md warns of it.
