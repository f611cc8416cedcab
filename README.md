# The Pushcart Round

This game shows new coordinators at a waste collectors' cooperative what the work involves. You divide
an invented ward's lanes among the pushcarts, plan each walk and choose where to stop and talk.
Households that can depend on the cart slowly learn to sort their waste.

**The goal** is one whole week in which 70% of the collected waste comes sorted, 90% of the visits
that were due end in a collection, and no lane is neglected. A lane is **neglected** if under 70% of its
own due visits end in a collection, or if any of its households is left out, which means that it was
due a visit and had no collection all week.

Get there in as few weeks as you can. Each ward is made from a number, its seed. Some are harder than
others, and a seed's goal may be out of reach, so compare scores only on one seed and size. In the small
ward of seed 2, ten weeks is good, and can be done without talks.

## Running it

The game is an HTTP service. Build it and start it from this folder, and leave it running.

```sh
stet build
tmp/main
```

## Playing a first week

Type these in a second terminal. They need `curl` (7.82 or later) and `jq`. First sign up, and start a
game. If you've signed up before, write `/login` in place of `/join`.

```sh
TOKEN=$(curl -s 127.0.0.1:8080/join --json '{"name": "asha", "password": "a long password"}' | jq -r .token)
api() { route=$1; shift; curl -s -H "Authorization: Bearer $TOKEN" "127.0.0.1:8080$route" "$@"; }
ID=$(api /games --json '{"seed": 2, "size": "small"}' | jq -r .id)
```

The last coordinator left a plan that ignores when people are home. Look at it, and play a week with it.

```sh
api /games/$ID/map
api /games/$ID/weeks -X POST | jq -c '{served: .total.served_percent, neglected_lanes}'
```
```json
{"served":70,"neglected_lanes":["B1-B2","A2-B2","A2-A3","D2-D3","B3-C3"]}
```

Five lanes were let down. On B1-B2, the cart comes before most households are in. Save the plan to a
file, and move that lane to the end of cart 1's walk. The plan calls it "B2-B1", because the cart walks
it from B2 to B1. You can edit the file by hand instead of with `jq`. Then play another week.

```sh
api /games/$ID/plan | jq '.walks[0] |= . - ["B2-B1"] + ["B2-B1"]' > plan.json
api /games/$ID/plan -X PUT --json @plan.json | jq .
api /games/$ID/weeks -X POST | jq -c '{served: .total.served_percent, neglected_lanes}'
```
```json
{"served":87,"neglected_lanes":["A2-B2","D2-D3","B3-C3"]}
```

B1-B2 is no longer neglected. [Finding a neglected lane](#finding-a-neglected-lane) shows how to work
out what the three that are left need.

## The routes

| Route | What it does |
|-|-|
| `POST /join`, `/login`, `/logout`, `DELETE /me` | These manage [your account](#your-account). |
| `POST /games` | Starts a game. `size` is small, medium (the default) or large, with 2, 3 or 6 carts. One `seed` and size give everyone the same ward and the same mornings. |
| `GET /games`, `GET /games/:id` | Shows the days played, the next morning's conditions, and the week in which the goal was met. |
| `DELETE /games/:id` | Deletes a game. You can keep 20, and then have to delete one to start another. |
| `GET /games/:id/ward` | Lists the lanes and households, and when each is home. |
| `GET /games/:id/map` | Draws the ward and the walks as text. |
| `GET`, `PUT /games/:id/plan` | Shows or replaces the plan, which stands until you replace it. |
| `GET /games/:id/preview` | Shows the log that the next day would have, and saves nothing. |
| `POST /games/:id/days` | Plays a day. |
| `POST /games/:id/weeks` | Plays the rest of the week. |
| `GET /games/:id/log?day=3` | Lists every knock, unloading trip and lane of a day, by default the latest. |
| `GET /games/:id/weeks` | Reports each week's fees, recycling income, hours spent separating and more, for the ward and for each cart, and names the neglected lanes. |
| `GET /games/:id/lanes?week=2` | Shows each lane's figures for a week, by default the latest, and who was left out. |
| `GET /games/:id/households` | Shows each household's trust, sorting, waiting bags and last seven days. |

A plan looks like `{"walks": [["A1-B1", "B1-B2", …], […]], "talks": [12, 40]}`. It has a walk for each
cart, and every lane once. A cart takes the shortest way from one lane to the next. `talks` lists
households by number, and a plan can also have [cover](#arranging-cover).

Send an `idempotency-key` header when you play, and a retry within a day won't play a second time.

### Your account

There's no way to reset a forgotten password, so keep yours safe. `DELETE /me` deletes your account and
all of its games for good, so it always takes `{"password": "…"}`. A wrong, empty or missing one gets
403 `bad_password`, and nothing changes. Deleting a game takes no password.

## Finding a neglected lane

Ask for a week's lanes, and look at those that have `"is_neglected": true`. You can do that during a
week too, and they're then judged on the days so far. This is the first one in the week above.

```sh
api "/games/$ID/lanes?week=1" | jq -c '.lanes | map(select(.is_neglected))[0] | {name, out, missed_because, left_out}'
```
```json
{"name":"B1-B2","out":23,"missed_because":{"absent":5,"not_reached":0,"cart_full":0},"left_out":[15,16,17,18]}
```

| If it has many | Then | So |
|-|-|-|
| `out` | The cart comes when nobody is in. | Move the lane earlier or later in its walk. |
| `absent` | Its cart's collector was absent. | Put it in another cart's cover. |
| `not_reached` | The shift ends before the cart gets there. | Give that cart fewer lanes or talks. |
| `cart_full` | The cart filled up at a door, too late to unload and return. | Give that cart fewer lanes or talks. |

Here it's `out`. The `lanes` of `/log?day=1` show that cart 1 knocked on B1-B2 from 07:15 to 07:19,
and `/ward` shows that households 15 to 18 are only in from 08:30. Once you've moved a lane, you can
check its knocks in the `lanes` of `/preview` before you play.

## Arranging cover

An absent collector's lanes are missed, and playing a week doesn't stop to ask, so agree on cover
beforehand. `cover` has a list for each cart, of the lanes that it takes on when their own collector is
absent. This starts the same ward again, with cover.

```sh
ID=$(api /games --json '{"seed": 2, "size": "small"}' | jq -r .id)
api /games/$ID/plan | jq '.cover = [["C1-D1", "D3-D2"], ["B3-A3", "A2-B2", "B2-B1"]]' > plan.json
api /games/$ID/plan -X PUT --json @plan.json | jq .
api /games/$ID/weeks -X POST | jq -c '{missed: .total.missed}'
```
```json
{"missed":80}
```

Without cover, that week had 111 missed visits. Cart 1's collector is absent on day 2, so cart 2
finishes its own walk and goes on to B3-A3, A2-B2 and B2-B1, in that order and direction. On day 3,
cart 1 does the same for two of cart 2's lanes.

- A cart passes over any lane in its cover whose own collector is at work. The shift, unloading trips,
  talks and habits work on a covered lane as on any other.
- For that day, a covered lane belongs to the cart that took it on, in the log and in the figures. If
  the shift ends first, its missed visits are `not_reached`. A lane that nobody covers stays with the
  absent cart, and its missed visits are `absent`.
- A covered visit moves the time that a household expects, as any collection does. So after a late one,
  its usual visits may earn no trust for a few days.
- A plan that's sent without `cover` has none.

Cover that can't be worked gets 400, and the standing plan stays.

| Error | Why |
|-|-|
| `no_such_lane` | A name is no lane of the ward. |
| `wrong_number_of_covers` | There isn't one list for each cart. Give `[]` to a cart that has no cover. |
| `lane_repeated` | A lane would be taken on twice, by two carts or by one. |

## How the ward works

- **The morning.** Carts leave the transfer point at 07:00, and only head back from 11:00 on. Walking
  100 metres takes 2½ minutes, or 3⅓ in rain. A door takes 45 seconds, and a talk 4 minutes more.
- **The cart** holds 40 kg. When the next bag won't fit, it walks to the transfer point, unloads for
  5 minutes and walks back.
- **Who's home.** Most people in a chawl leave at 08:30, and most of a bazaar opens then. In a wada
  someone is in all morning. Now and then a household is away for the day, or a collector is absent.
- **Habits.** Trust and sorting run from 0 to 100, and sorting is the chance that a bag is sorted.

  | The household's day | Trust | Sorting |
  |-|-|-|
  | Collected within 20 minutes of the time that it expects | +4 | +1 if below its trust |
  | Collected at another time, or away all day | | |
  | A talk after a collection | | up a quarter of the way to its trust, by 6 at most |
  | The cart came while it was out | −5 | −1 |
  | Missed | −10 | −3 |

- **The books.** A household pays ₹3 for each collection. Dry waste sells for ₹12 a kilogram from a
  sorted bag, and ₹5 from a mixed one. Separating mixed waste takes 40 seconds a kilogram.

## Looking after the server

The server listens on 127.0.0.1:8080 and keeps its data in data/. HOST, PORT and DATA change those.

It's meant for the cooperative's own network, so don't open it to strangers. Anyone who can reach it may
sign up, and nothing limits the number of players or how often they write. A year in a large ward takes
about 19 MB of disk.

### When the server is full

`STET_MEMORY` sets the server's memory limit, as in `STET_MEMORY=256M`. Without it, the limit is the
container's or the machine's memory. Games may take a fifth of that between them. A year in a large ward
counts as about 1.8 MB, or 7 MB if most of its bags are never collected, so 256M holds 29 or 7 of them.

Beyond that, starting a game, playing or saving a longer plan gets 507 `memory`, and nothing changes.
Players can still log in, list and read their games, and delete any of them or their account. A deleted
game's room can be used at once. A busy server may refuse any request for a moment, so try again.

**The smallest limit at which this holds is 160M.** At 128M, games could still be deleted, but the room
couldn't always be used for a whole year.

**A folder can be too full already,** if an earlier version filled it or you've lowered the limit. Then
even logging in and deleting may be refused. Each start logs how full it is, as in
`games: they take 124 MB, and may take 51 MB`.

1. Stop the server, and start it with twice the limit that the folder was filled under. If this machine
   hasn't that much memory, move the folder to one that has, as you would a backup.
2. Keep that limit if you can, or raise it to over five times what the games take, so that play can go on.
3. Otherwise, have players delete games or accounts. Restart to see the new figure, and go back to the
   old limit once the games take under a fifth of it.

### Making a backup

**Never copy a running server's folder.** Its files change as they're copied, and the copy may not
start. Stop the server with Ctrl-C or SIGTERM, and wait until it has exited. Then copy its data to a
new folder, and start it again.

```sh
mkdir backup && cp -RLp data/. backup
```

Keep the copy on another machine, under a name that has its date. It holds the players' password
hashes, so keep it private.

### Restoring a backup

Stop the server in the same way. Move its data aside, if it still has any, and put a copy of the backup
in its place. Never mix the two folders' files.

```sh
mv data "data.replaced.$(date +%s)"
mkdir data && cp -RLp backup/. data
```

Start the server, and check that a player can log in. Everything is as it was when the backup was made,
so later play is lost, and games and accounts that were deleted since then are back. If your data is
in another folder, by DATA or by a link, use that folder's path in place of `data`.

### Games from earlier versions

Older games play on, but earlier versions can't read what this one saves, so keep a backup if you may go
back. A game that was saved before plans had cover has none until you arrange it.

A day that was played before lanes had figures has `"lanes": null` in its log. A week that holds such a
day is judged by the 70% sorted and 90% served alone, so nobody loses a win. Its `neglected_lanes` is
null, and asking for its lanes gets 409 `no_lane_figures`.

## What's proved, and what's only tested

### Proved

These hold for every plan and every morning.

- **Carts.** A cart never carries over 40 kg, and walking takes its full time. Only a trip to the
  transfer point empties it, and that takes the full time to walk and unload, with no knock meanwhile.
- **Bags.** Every bag is either at the transfer point or waiting at its own household. A knock is
  answered just when the household is home. One that didn't answer keeps its bags, and one that's counted
  as served has none left.
- **Habits.** A habit changes only by what happened at that household's own door on a played day.
  A collection never lowers trust or sorting, and being out or missed never raises them.
- **Plans.** A plan and its cover are accepted just if they can be worked, and playing never changes
  them. Whoever is absent, each lane belongs to exactly one cart, and a working cart's plan is its own
  walk and then the absent cart's lanes in its cover.
- **Books.** A cart's entry for a day comes from its own round and households, at the prices above, and
  each collection brings one fee. A report's fees, recycling income and rounded hours of separating are
  the sums of just that week's days.
- **Lanes.** The lanes' visits, talks, weights and fees add up to the ward's, in each newly played day
  and newly begun week. A lane counts as neglected just when its figures say so, and no week whose
  figures show one is a win.

These hold for every route, and for any that's added. They trust sign-in and the store.

- **Privacy.** Apart from its size, a game and its days can only be read or changed for their own player.
- **History.** A game gains days only by playing them from where it was saved, and never goes back. A
  day's record is never rewritten, or removed while its game is there.
- **Deleting.** Only `DELETE /me` deletes an account, and it never skips the check of the password. No
  one change deletes more than one game, or leaves over seven fewer days stored. A deleted game stays
  listed for erasing until its days are gone.

### Checked as the server runs, but not proved

A day's record is added only with its day, and only a deleted game is listed for erasing. A player has
at most 20 games, and games don't grow past their fifth of the memory.

### Only tested

Everything else is only tested. These matter most.

- **A cart follows its plan.** It calls at every door in order by the shortest way, stops for its talks,
  heads back at 11:00, and stays in when its collector is absent. Cover changes nothing in a day that
  has no absence, and nor does empty cover in any.
- **The details are right.** That means the mornings' weather and waste, how far a habit moves, the
  time that a household expects, and each lane's own figures, including who was left out.
- **The goal is judged rightly.** A win takes a whole week with 70% sorted and 90% served, and a good
  enough week does win.
- **Requests and replies are right.** A plan is read and saved as it was sent, each reply shows what it
  should, passwords are checked, and a stranger can't tell what you've played.
- **The data lasts.** It survives simultaneous requests, crashes, disk faults and upgrades, and the steps
  above restore a backup. What's deleted is all erased in the end, and nothing else is.
- **A full server can recover.** A fifth of the memory leaves enough to log in, list and delete at 256M,
  and to delete a game and play on at 160M. The rest of what's said of 160M was measured by hand.
