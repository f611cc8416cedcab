# The Pushcart Round

A game for new coordinators at a waste collectors' cooperative, as an HTTP service. You divide an
invented ward's lanes among the pushcarts, plan each walk and choose where to stop and talk.
Households that can depend on the cart slowly learn to sort their waste.

**The goal** is one whole week in which 70% of the collected waste comes sorted, 90% of the visits
that were due end in a collection, and no lane is neglected. Get there in as few weeks as you can.

Wards differ in how hard they are, and a seed's goal may be out of reach, so scores compare only on
one seed and size. In the small ward of seed 2, ten weeks is good, and can be done without talks.

A lane is **neglected** in a week if under 70% of its own due visits end in a collection, or if any of
its households is left out: due a visit, and not collected from once.

## Running it

    stet build
    tmp/main

It listens on 127.0.0.1:8080 and keeps its data in data/. HOST, PORT and DATA change those.

The server is meant for the cooperative's own network, so don't open it to strangers. Anyone who can
reach it may sign up and keep 20 games, and nothing limits the number of players or how often they
write. A year in a large ward takes about 19 MB of disk, and a share of
[the memory](#when-the-server-is-full).

**Games saved before lanes had figures** play on, but their earlier days' logs have `"lanes": null`. A
week that holds such a day is judged by the 70% and the 90% alone, so nobody loses a win. Its
`neglected_lanes` is null, and asking for its lanes gets 409 `no_lane_figures`. Later weeks have the
whole goal. Games saved before plans had cover play on too, and have none until you arrange it. Earlier
versions can't read what this one saves, so keep a backup if you may go back.

### When the server is full

`STET_MEMORY` sets the server's memory limit, as in `STET_MEMORY=256M`. Without it, the limit is the
container's or the machine's memory. Games may take a fifth of that between them. A year in a large ward
counts as about 1.8 MB, or 7 MB if most of its bags are never collected, so 256M holds 29 or 7 of them.

Beyond that, starting a game, playing or saving a longer plan gets 507 `memory`, and nothing changes.
Players can still log in, list and read their games, and delete any of them or their account. A deleted
game's room can be used at once. A busy server may refuse any request for a moment, so try again.

**The smallest limit at which this holds is 160M.** At 128M, games could still be deleted, but the room
couldn't always be used for a whole year.

**A folder can be too full already,** if an earlier version filled it or you've lowered the limit. Then
even logging in and deleting may be refused. Each start logs how full it is:

    games: they take 124 MB, and may take 51 MB

1. Stop the server, and start it with twice the limit that the folder was filled under. If this machine
   hasn't that much memory, move the folder to one that has, as you would a backup.
2. Keep that limit if you can, or raise it to over five times what the games take, so that play can go on.
3. Otherwise, have players delete games or accounts. Restart to see the new figure, and go back to the
   old limit once the games take under a fifth of it.

### Making a backup

**Never copy a running server's folder.** Its files change as they're copied, and the copy may not
start. Stop the server with Ctrl-C or SIGTERM, and wait until it has exited. Then copy its data to a
new folder, and start it again.

    mkdir backup && cp -RLp data/. backup

Keep the copy on another machine, under a name that has its date. It holds the players' password
hashes, so keep it private.

### Restoring a backup

Stop the server in the same way. Move its data aside, if it still has any, and put a copy of the backup
in its place. Never mix the two folders' files.

    mv data "data.replaced.$(date +%s)"
    mkdir data && cp -RLp backup/. data

Start the server, and check that a player can log in. Everything is as it was when the backup was made,
so later play is lost, and games and accounts that were deleted since then are back. If your data is
in another folder, by DATA or by a link, use that folder's path in place of `data`.

## Playing

Sign up, and start a game. Put the token and the id from the replies in TOKEN and ID.

    curl 127.0.0.1:8080/join --json '{"name": "asha", "password": "a long password"}'
    api() { route=$1; shift; curl -s -H "Authorization: Bearer $TOKEN" "127.0.0.1:8080$route" "$@"; }
    api /games --json '{"seed": 2, "size": "small"}'

The last coordinator left a plan that ignores when people are home. Look at it, play a week, and see
who was let down. Then edit plan.json and try again.

    api /games/$ID/map
    api /games/$ID/weeks -X POST
    api /games/$ID/households
    api /games/$ID/plan > plan.json
    api /games/$ID/plan -X PUT --json @plan.json
    api /games/$ID/preview

A plan looks like `{"walks": [["A1-B1", "B1-B2", …], […]], "talks": [12, 40]}`. It has a walk for
each cart, and every lane once. "B1-A1" is the lane "A1-B1" walked the other way, and a cart takes
the shortest way between lanes. `talks` lists households by number, and a plan can also have
[cover](#arranging-cover). A plan stands until you replace it.

| Route | What it does |
|-|-|
| `POST /join`, `/login`, `/logout`, `DELETE /me` | [Accounts](#your-account) |
| `POST /games` | Starts a game. `size` is small, medium (the default) or large, with 2, 3 or 6 carts. One `seed` and size give everyone the same ward and the same mornings |
| `GET /games`, `GET /games/:id` | Days played, the next morning's conditions, and the week in which the goal was met |
| `DELETE /games/:id` | Deletes a game |
| `GET /games/:id/ward` | The lanes and households, and when each is home |
| `GET /games/:id/map` | The ward and the plan, drawn as text |
| `GET`, `PUT /games/:id/plan` | The standing plan |
| `GET /games/:id/preview` | The log that the next day would have. It saves nothing |
| `POST /games/:id/days` | Plays a day |
| `POST /games/:id/weeks` | Plays the rest of the week |
| `GET /games/:id/log?day=3` | Every knock, unloading trip and lane of a day, by default the latest |
| `GET /games/:id/weeks` | Weekly fees, recycling income, hours spent separating and more, for the ward and for each cart, and the neglected lanes |
| `GET /games/:id/lanes?week=2` | Each lane's figures for a week, by default the latest, and who was left out |
| `GET /games/:id/households` | Each household's trust, sorting, waiting bags and last seven days |

Send an `idempotency-key` header when you play, and a retry within a day won't play a second time.

### Finding a neglected lane

The report of the first week above names five:

    "neglected_lanes": ["B1-B2", "A2-B2", "A2-A3", "D2-D3", "B3-C3"]

Ask for that week's lanes, and look for those with `"is_neglected": true`. You can do that during a
week too, and they're then judged on the days so far.

    api "/games/$ID/lanes?week=1"

    {"name": "B1-B2", "collected": 6, "out": 23, "missed": 5,
     "missed_because": {"absent": 5, "not_reached": 0, "cart_full": 0}, "served_percent": 17, …,
     "bags_waiting": 27, "left_out": [15, 16, 17, 18], "is_neglected": true}

| If it has many | Then | Try |
|-|-|-|
| `out` | The cart comes when nobody is in | Moving the lane earlier or later in its walk |
| `absent` | Its cart's collector was absent | Putting it in another cart's cover |
| `not_reached` | The shift ends before the cart gets there | Fewer lanes or talks for that cart |
| `cart_full` | The cart filled up at a door, too late to unload and return | The same |

Here it's `out`. The `lanes` of `/log?day=1` show that cart 1 knocked on B1-B2 from 07:15 to 07:19,
and `/ward` shows that households 15 to 18 are only in from 08:30. So move the lane later in the walk,
and check its knocks in the `lanes` of `/preview` before you play.

### Arranging cover

Playing a week doesn't stop for an absent collector, so agree on cover beforehand. `cover` has a list
for each cart, of the lanes that it takes on when their own collector is absent. Add this to the plan
of a new game like the one above, and send it as before:

    "cover": [["C1-D1", "D3-D2"], ["B3-A3", "A2-B2", "B2-B1"]]

Cart 1's collector is absent on day 2, so cart 2 finishes its own walk and goes on to B3-A3, A2-B2 and
B2-B1, in that order and direction. On day 3, cart 1 does the same for two of cart 2's lanes. The week
then has 80 missed visits, where it had 111.

- A cart passes over any lane in its cover whose own collector is at work. The shift, unloading trips,
  talks and habits work on a covered lane as on any other.
- For that day, a covered lane belongs to the cart that took it on, in the log and in the figures. If
  the shift ends first, its missed visits are `not_reached`. A lane that nobody covers stays with the
  absent cart, and its missed visits are `absent`.
- A covered visit moves the time that a household expects, as any collection does. So after a late one,
  its usual visits may earn no trust for a few days.
- A plan that's sent without `cover` has none. The map draws just the walks.

Cover that can't be worked gets 400, and the standing plan stays:

| Error | Why |
|-|-|
| `no_such_lane` | A name is no lane of the ward |
| `wrong_number_of_covers` | There isn't one list for each cart. Give `[]` to a cart that has no cover |
| `lane_repeated` | A lane would be taken on twice, by two carts or by one |

### Your account

There's no way to reset a forgotten password, so keep yours safe.

Deleting your account deletes all of its games for good, so it always takes your password. A wrong,
empty or missing one gets 403 `bad_password`, and nothing changes. Deleting a game takes none.

    api /me -X DELETE --json '{"password": "a long password"}'

## How the ward works

- **The morning.** Carts leave the transfer point at 07:00, and only head back from 11:00 on. 100
  metres take 2½ minutes, or 3⅓ in rain. A door takes 45 seconds, and a talk 4 minutes more.
- **The cart** holds 40 kg. When the next bag won't fit, it walks to the transfer point, unloads for
  5 minutes and walks back.
- **Who's home.** Most people in a chawl leave at 08:30, and most of a bazaar opens then. In a wada
  someone is in all morning. Now and then a household is away for the day, or a collector is absent.
- **Habits.** Trust and sorting run from 0 to 100, and sorting is the chance that a bag is sorted.

  | The household's day | Trust | Sorting |
  |-|-|-|
  | Collected within 20 minutes of the time that it expects | +4 | +1 if below its trust |
  | Collected at another time, or away all day | | |
  | A talk after a collection | | up a quarter of the way to its trust, by 6 at most |
  | The cart came while it was out | −5 | −1 |
  | Missed | −10 | −3 |

- **The books.** A household pays ₹3 for each collection. Dry waste sells for ₹12 a kilogram from a
  sorted bag, and ₹5 from a mixed one. Separating mixed waste takes 40 seconds a kilogram.

## What's proved, and what's only tested

These are proved of a day, for every plan and every morning:
- A cart never carries more than 40 kg.
- A cart is at a household's own door when it knocks, and walking anywhere takes its full time.
- A cart is only emptied by a trip to the transfer point, which takes the full time to walk and unload.
  A trip starts where the cart is, and one made during a visit comes back to that door. The cart makes
  no knock and no other trip meanwhile. Finding the shortest way is only tested.
- A knock is answered just when the household is home. One that didn't answer keeps all of its bags.
- After a day, every bag is either at the transfer point or waiting at its own household, and none is
  counted twice. A household that's counted as served has no bags left.
- A household's habit changes only when a day is played, and only by what happened at its own door.
  A day away changes nothing. A collection never lowers trust or sorting, and being out or missed
  never raises them. The exact amounts, and the time that it comes to expect, are only tested.
- A day adds one entry to the books for each cart, and leaves the earlier ones alone. Its weights,
  sales and times come from that cart's own round, at the prices above, and its fees and counts from
  the households on the lanes that it has that day.
- Across the ward, each collection brings just one fee.

**That a cart follows its plan is only tested,** on its own lanes and on those that it covers. That
means calling at every door in order, stopping for the planned talks, heading back at 11:00, and
staying in when its collector is absent.

These are proved of plans and reports:
- A plan is accepted if it can be worked, and refused if not. It needs a walk for each cart, every
  lane exactly once, and only real lanes and households. Any cover needs a list for each cart, and no
  lane taken on twice.
- An accepted plan has just the walks, talks and cover that it was given. Reading those from a request,
  and then saving the plan, are only tested.
- A weekly report's fees, recycling income and hours spent separating are the sums of just that week's
  days, for each cart and for the ward, with the hours rounded. Its other totals are proved to be added
  up the same way, but showing them is only tested, as is writing any report as JSON.

These are proved of cover:
- On every morning, whoever is absent, each lane belongs to exactly one cart.
- A working cart's plan for the morning is its own walk, and then just the absent cart's lanes in its
  cover, in the order and direction given there. No covered lane is left with the absent cart.
- If nobody is absent, or there's no cover, the morning's plan is just the standing walks and talks.
  That the whole day then goes as it would without cover is only tested.
- Playing never changes the standing plan.

These are proved of lanes:
- Every newly played day, and every newly begun week, has figures for every lane.
- In each such day or week, the lanes' collected, out and missed visits, talks, weights and fees add up
  to exactly the ward's totals.
- A lane counts as neglected when its figures show it served under 70% or someone left out, and only
  then. No report or game shows a win in a week whose figures show a neglected lane.

**That each lane's own figures are right is only tested.** That includes its share of the totals, its
cart, its knocks, its waiting bags, why its visits were missed and who was left out. The rest of the
goal is only tested too: that a win takes a whole week with 70% sorted and 90% served, and that a good
enough week does win.

These are proved for every route, and for any that's added. They trust sign-in and the store.
- A saved game or day can only be read or changed for its own player, apart from measuring a game's size.
- A day's record, which holds its lanes' figures, is never rewritten, or removed while its game is
  there.
- Only `DELETE /me` deletes an account, and it lets no session off the check of the password. The check
  itself is only tested.
- No one change deletes more than one game, or leaves over seven fewer days stored.
- A deleted game stays on a list to be erased until none of its days is left. That the erasing then
  finishes is only tested.
- A game starts with no days played, and never goes back. Its ward, its past days' books and its
  finished weeks' lanes never change. Its habits, its bags and the current week's lanes change only
  when it gains a day.
- A game gains days only by playing them from where it was saved, and each is saved with its record.

The store also checks the rules about changes as it runs, apart from that last one. Three others are
checked on every change but not proved: a record is added only with its day, only a deleted game is
listed to be erased, and a player has at most 20 games.

That games don't grow past their fifth of the memory is checked whenever one is saved. **That this leaves
enough to log in, list and delete is only tested,** on the built server with 256 MB. The smallest limit
was measured by hand.

The rest is only tested. A separate inspection of random plans and cover checks the order and time of
every knock and trip, and works out each lane's days and weeks door by door. Other tests cover what
each reply shows, the mornings' weather and waste, that a valid request is accepted, that a stranger
can't tell what you've played, that deleted games and accounts are erased, simultaneous requests,
crashes and disk faults. On the built server, they play a year of the worst plan and of the longest
cover, play on from games that were saved before lanes had figures and before plans had cover, make
and restore a backup by the steps above, and delete an account of 20 large, finished games within
256 MB.
