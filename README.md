# The Pushcart Round

A game for new coordinators at a waste collectors' cooperative, as an HTTP service. You divide an
invented ward's lanes among the pushcarts, plan each walk and choose where to stop and talk.
Households that can depend on the cart slowly learn to sort their waste.

**The goal** is one whole week in which 70% of the collected waste comes sorted and 90% of the
visits that were due end in a collection. Get there in as few weeks as you can. Seven is good.

## Running it

    stet build
    tmp/main

It listens on 127.0.0.1:8080 and keeps its data in data/. HOST, PORT and DATA change those.

A year in a large ward takes about 14 MB of disk and 2 MB of memory, or 9 MB of memory if most of its
bags are never collected. Each player may keep 20 games, and anyone who can reach it may sign up.

## Playing

Sign up, and start a game. Put the token and the id from the replies in TOKEN and ID.

    curl 127.0.0.1:8080/join --json '{"name": "asha", "password": "a long password"}'
    api() { route=$1; shift; curl -s -H "Authorization: Bearer $TOKEN" "127.0.0.1:8080$route" "$@"; }
    api /games --json '{"seed": 2, "size": "small"}'

The last coordinator left a plan that ignores when people are home. Look at it, play a week, and see
who was let down. Then edit plan.json and try again.

    api /games/$ID/map
    api /games/$ID/weeks -X POST
    api /games/$ID/households
    api /games/$ID/plan > plan.json
    api /games/$ID/plan -X PUT --json @plan.json
    api /games/$ID/preview

A plan looks like `{"walks": [["A1-B1", "B1-B2", …], […]], "talks": [12, 40]}`. It has a walk for
each cart, and every lane once. "B1-A1" is the lane "A1-B1" walked the other way, and a cart takes
the shortest way between lanes. `talks` lists households by number. A plan stands until you replace it.

| Route | What it does |
|-|-|
| `POST /join`, `/login`, `/logout`, `DELETE /me` | Accounts |
| `POST /games` | Starts a game. `size` is small, medium (the default) or large, with 2, 3 or 6 carts. One `seed` and size give everyone the same ward and the same mornings |
| `GET /games`, `GET /games/:id` | Days played, the next morning's conditions, and the week in which the goal was met |
| `DELETE /games/:id` | Deletes a game |
| `GET /games/:id/ward` | The lanes and households, and when each is home |
| `GET /games/:id/map` | The ward and the plan, drawn as text |
| `GET`, `PUT /games/:id/plan` | The standing plan |
| `GET /games/:id/preview` | The log that the next day would have. It saves nothing |
| `POST /games/:id/days` | Plays a day |
| `POST /games/:id/weeks` | Plays the rest of the week |
| `GET /games/:id/log?day=3` | Every knock and unloading trip of a day, by default the latest |
| `GET /games/:id/weeks` | Weekly fees, recycling income, hours spent separating and more, for the ward and for each cart |
| `GET /games/:id/households` | Each household's trust, sorting, waiting bags and last seven days |

Send an `idempotency-key` header when you play, and a retry within a day won't play a second time.

## How the ward works

- **The morning.** Carts leave the transfer point at 07:00, and only head back from 11:00 on. 100
  metres take 2½ minutes, or 3⅓ in rain. A door takes 45 seconds, and a talk 4 minutes more.
- **The cart** holds 40 kg. When the next bag won't fit, it walks to the transfer point, unloads for
  5 minutes and walks back.
- **Who's home.** Most people in a chawl leave at 08:30, and most of a bazaar opens then. In a wada
  someone is in all morning. Now and then a household is away for the day, or a collector is absent.
- **Habits.** Trust and sorting run from 0 to 100, and sorting is the chance that a bag is sorted.

  | The household's day | Trust | Sorting |
  |-|-|-|
  | Collected within 20 minutes of the time that it expects | +4 | +1 if below its trust |
  | Collected at another time, or away all day | | |
  | A talk after a collection | | up a quarter of the way to its trust, by 6 at most |
  | The cart came while it was out | −5 | −1 |
  | Missed | −10 | −3 |

- **The books.** A household pays ₹3 for each collection. Dry waste sells for ₹12 a kilogram from a
  sorted bag, and ₹5 from a mixed one. Separating mixed waste takes 40 seconds a kilogram.

## What's proved, and what's only tested

These are proved of a day, for every plan and every morning:
- A cart never carries more than 40 kg.
- A cart is at a household's own door when it knocks, and each walk takes its distance's full time.
  That it calls at every door on its plan, in order, is only tested.
- Whatever is unloaded goes by a trip, which starts where the cart is and takes at least the time to
  walk its distance and unload. One that starts during a visit comes back to that door. The cart
  makes no knock and no other trip until it's over. Finding the shortest distance is only tested,
  against a plain search.
- A knock is answered just when the household is home. One that didn't answer keeps all of its bags.
- After a day, every bag is either at the transfer point or waiting at its own household, and none is
  counted twice. A household that's counted as served has no bags left.
- Only playing a day changes a habit, and then only by the visit, or the lack of one, that the day's
  log shows at that household's own door. A day away changes nothing, a collection never does harm,
  and a missed visit never helps. The exact amounts are only tested.
- A day adds one entry to the books for each cart, and leaves the earlier ones alone. Its weights,
  sales and times come from that cart's own round, at the prices above, and its fees and counts from
  the households on its own lanes.
- Across the ward, each collection brings just one fee.

These are proved of plans and reports:
- A plan is accepted just when it has a walk for each cart, gives every lane to exactly one, and names
  only real lanes and households. It then has just those walks and talks. Reading the lanes' names
  and the households' numbers from a request is only tested.
- Each of a cart's weekly figures is worked out from the sums of just that week's days. A report's
  fees, recycling income and hours spent separating are those sums, for each cart and for the ward,
  with the hours rounded. Showing its other figures, and writing it as JSON, are only tested.

These are proved for every route, and for any that's added. They trust sign-in and the store.
- A saved game or day can only be read or changed for its own player.
- A day's record is never rewritten, or removed while its game is there.
- No one change deletes more than one game.
- A game is first saved with no days played. From then on it keeps its ward and all that's in its
  books, and its habits and bags stay as they are unless it gains a day.
- When it gains days, it becomes just what playing them makes of the game that was saved before, and
  each is saved with its own record. So no route can put an older or a fresh game in its place.

The store also checks the rules about changes as it runs, apart from that last one. Two others are
checked on every change but not proved: only a saved game's days have records, and a player has at
most 20 games.

The rest is only tested. A separate inspection of random plans checks the order and time of every
knock and trip. Other tests cover what each reply shows, the goal, the mornings' weather and waste,
that a valid request is accepted, that a stranger can't tell what you've played, that a deleted
account's games are erased, simultaneous requests, crashes and disk faults. On the built server, they
play a year of the worst plan, and delete an account of 20 large, finished games within 256 MB.
