// Starting a game, and seeing its ward.
import json
import server/scenarios { anonymous, kill, start }
import /src/main { with_server }
import /src/ward { Ward }
import ./steps { new_game, sign_up }

with scenarios

test "a game has the seed and size that were asked for, and shows all of its carts" {
  (size, carts) = each(("small", 2), ("medium", 3), ("large", 6))
  with_server(() => {
    ann = sign_up("ann")
    game = new_game(ann, json.object().put("seed", 12).put("size", size).finish())
    expect ann.get(game).int_at("seed") == 12 and ann.get(game).text_at("size") == size
    expect ann.get("{game}/ward").int_at("carts") == carts
    played = ann.post("{game}/days", "")
    for (page, path) in [("plan", "walks"), ("log", "carts"), ("weeks", "weeks.0.carts")] {
      expect ann.get("{game}/{page}").int_at("{path}.size") == carts
    }

    expect ann.get("{game}/weeks").json_at("weeks.0.total") == played.json_at("total")
  })
}

test "a game needs a player, a known size and a seed that's in range" {
  with_server(() => {
    ann = sign_up("ann")
    expect anonymous().post("/games", `{}`).status() == 401
    expect ann.post("/games", `{"size":"huge"}`).status() == 400
    expect ann.post("/games", `{"seed":-1}`).status() == 400
    expect ann.post("/games", `{"seed":4294967295}`).int_at("seed") == 4294967295
  })
}

test "games that are started without a seed get different ones" {
  with_server(() => {
    ann = sign_up("ann")
    expect ann.post("/games", `{}`).int_at("seed") != ann.post("/games", `{}`).int_at("seed")
  })
}

test "a game is started once for each idempotency key, even across a crash" {
  with_server(() => {
    ann = sign_up("ann").with_header("idempotency-key", "k")
    first = ann.post("/games", `{}`)
    expect first.status() == 201 and first.text_at("size") == "medium"

    kill()
    start([])
    expect ann.post("/games", `{}`).body == first.body
    expect ann.get("/games").int_at("games.size") == 1
  })
}

test "two players who start from one seed get the same ward" {
  with_server(() => {
    (ann, bo) = (sign_up("ann"), sign_up("bo"))
    ward = ann.get("{new_game(ann)}/ward")
    expect ward.int_at("carts") == 2 and ward.int_at("lanes.0.households.0.number") == 1
    expect bo.get("{new_game(bo)}/ward").body == ward.body
    expect bo.get("{new_game(bo, `{"seed":8,"size":"small"}`)}/ward").body != ward.body
  })
}

test "a ward is shown with each lane, each door and the hours that it's answered" {
  with_server(() => {
    ann = sign_up("ann")
    (shown, ward) = (ann.get("{new_game(ann)}/ward"), Ward.invent(7, :small))
    expect shown.text_at("transfer_point") == "D1" and shown.text_at("shift") == "07:00 to 11:00"
    expect shown.int_at("lanes.size") == ward.streets.lanes.size
    var number = 0, hours = Set<Text>()
    for index, lane in ward.streets.lanes {
      expect shown.text_at("lanes.{index}.name") == ward.streets.lane_name(index)
      expect shown.text_at("lanes.{index}.kind") == ward.lane_kinds[index].name
      expect shown.int_at("lanes.{index}.metres") == lane.metres
      for door in 0..shown.int_at("lanes.{index}.households.size") {
        (household, path) = (ward.households[number], "lanes.{index}.households.{door}")
        number += 1
        expect household.lane == index and shown.int_at("{path}.number") == number
        expect shown.text_at("{path}.family") == household.family
        expect shown.int_at("{path}.people") == household.people

        // The words have to agree with when a knock is really answered.
        home = shown.text_at("{path}.home")
        expect household.routine.is_in_at(8 * 3600 + 1799) == (home != "from 08:30")
        expect household.routine.is_in_at(8 * 3600 + 1800) == (home != "until 08:30")
        hours.add(home)
      }
    }

    expect number == ward.households.size
    expect hours.keys().sorted() == ["all morning", "from 08:30", "until 08:30"]
  })
}
