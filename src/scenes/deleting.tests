// Deleting a game or an account, and erasing what it held.
import runtime
import tasks
import server/scenarios {
  TestClient, anonymous, as_user, count_files_containing, day, move_clock, wait,
}
import /src/main { with_server }
import ./steps { delete_account, log_in, new_game, sign_up }

with scenarios

fn is_on_disk(game: Text) -> Bool { count_files_containing(game.trim_prefix("/games/")) > 0 }

fn has_every_day(player: TestClient, game: Str, at_least: Int) -> Bool {
  days = player.get(game).int_at("days_played")
  days >= at_least
    and every number in 1..=days { player.get("{game}/log?day={number}").status() == 200 }
}

test "a deleted game is gone at once, and makes way for another of the 20" {
  with_server(() => {
    ann = sign_up("ann")
    games = List.filled_by(20, _ => new_game(ann))
    for _ in 0..5 { _ = ann.post("{games[0]}/weeks", "") }
    expect ann.post("/games", `{}`).status() == 409
    expect ann.delete(games[0]).status() == 204
    for page in ["", "/log?day=1", "/log?day=35"] {
      expect ann.get("{games[0]}{page}").status() == 404
    }

    expect ann.delete(games[0]).status() == 404 and ann.get("/games").int_at("games.size") == 19
    expect ann.post("/games", `{}`).status() == 201
  })
}

test "when two requests delete the same game, only one succeeds" {
  with_server(() => {
    ann = sign_up("ann")
    game = new_game(ann)
    statuses = simulate(only: [], () => tasks.map_index(2, _ => ann.delete(game).status()))
    expect statuses.has(204) and statuses.has(404) and ann.get(game).status() == 404
  })
}

// This runs many times, each with a different crash, power loss or disk fault inside `simulate`.
test "whatever fails, a game has all of its days or is erased, even as it's played" {
  with_server(() => {
    ann = sign_up("ann")
    (doomed, kept) = (new_game(ann), new_game(ann))
    for game in [doomed, doomed, kept] { _ = ann.post("{game}/weeks", "") }
    expect is_on_disk(doomed)
    replies = simulate(() => {
      sent = tasks.map_index(3, index => match index {
        0 => ann.delete(doomed)
        1 => ann.post("{doomed}/days", "")
        else => ann.post("{kept}/days", "")
      })

      wait(1s)
      sent
    })

    if ann.get(doomed).status() == 200 {
      expect replies[0].end is not :status(204) and has_every_day(ann, doomed, at_least: 14)
      expect ann.delete(doomed).status() == 204
    }

    wait(day * 3, jumps: 20)
    expect not is_on_disk(doomed) and has_every_day(ann, kept, at_least: 7)
  })
}

test "however old the session is, only its player's own password deletes the account" {
  has_logged_in = each(false, true)

  // A session ages as time passes, or when the clock is set, which may be backward.
  (waited, clock_moved) = each((0s, 0s), (day, 0s), (0s, -1h), (0s, 5m), (0s, day * 20))
  with_server(() => {
    (joined, _) = (sign_up("ann"), sign_up("bo"))
    ann = if has_logged_in { log_in("ann") } else { joined }
    game = new_game(ann)
    _ = ann.post("{game}/weeks", "")
    wait(waited)
    move_clock(clock_moved)
    for refused in [
      delete_account(ann, "wrong wrong"),
      delete_account(ann, "bo password"),
      delete_account(ann, "ANN PASSWORD"),
      delete_account(ann, ""),
      ann.delete("/me"),
      ann.call("DELETE", "/me", ""),
      ann.call("DELETE", "/me", `{}`),
      ann.call("DELETE", "/me", `{"password":null}`),
    ] {
      expect refused.status() == 403 and refused.text_at("error") == "bad_password"
    }

    expect ann.get(game).int_at("days_played") == 7
    expect delete_account(ann, "ann password").status() == 204 and ann.get("/games").status() == 401
    expect anonymous().post("/login", `{"name":"ann","password":"ann password"}`).status() == 401
  })
}

test "deleting an account erases its games from the disk, and nobody else's" {
  with_server(() => {
    (ann, bo) = (sign_up("ann"), sign_up("bo"))
    ids = [ann, ann, bo].map(player => player.post("/games", `{"size":"small"}`).text_at("id"))
    expect ann.post("/games/{ids[0]}/days", "").status() == 201
    expect ids.all(id => count_files_containing(id) > 0)
    expect delete_account(ann, "ann password").status() == 204
    wait(day * 3)
    expect ids.map(id => count_files_containing(id) > 0) == [false, false, true]
    expect bo.get("/games/{ids[2]}").status() == 200
  })
}

// This runs many times, each with a different crash, power loss or disk fault inside `simulate`.
test "whatever fails, a deleted account leaves no game, even one started as it went" {
  with_server(() => {
    joined = anonymous().post("/join", "name=ann&password=ann+password", :form)
    (ann, bo) = (as_user("ann").with_login(joined), sign_up("bo"))
    (played, _, kept) = (new_game(ann), new_game(ann), new_game(bo))
    owner = joined.text_at("id")  // Each of her games and days is filed under this.
    expect count_files_containing(owner) > 0
    simulate(() => {
      _ = tasks.map_index(3, index => match index {
        0 => delete_account(ann, "ann password")
        1 => ann.post("/games", `{"size":"small"}`)
        else => ann.post("{played}/days", "")
      })

      wait(1s)
    })

    if ann.get("/games").status() == 200 {
      expect delete_account(ann, "ann password").status() == 204
    }

    wait(day * 3, jumps: 20)
    expect count_files_containing(owner) == 0
    expect ann.get("/games").status() == 401 and bo.get(kept).status() == 200
  })
}

test "while memory is short, a game and an account can be deleted and erased" {
  with_server(() => {
    (ann, bo) = (sign_up("ann"), sign_up("bo"))
    (first, second, kept) = (new_game(ann), new_game(bo), new_game(ann))
    for _ in 0..2 {
      _ = ann.post("{first}/weeks", "")
      _ = bo.post("{second}/weeks", "")
    }

    runtime.simulate_memory_shortage(true)
    expect ann.post("{kept}/days", "").status() == 507
    expect ann.delete(first).status() == 204 and delete_account(bo, "bo password").status() == 204
    wait(day * 3)
    expect [first, second, kept].map(is_on_disk) == [false, false, true]
  })
}
