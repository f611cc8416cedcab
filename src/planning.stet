// The routes for studying a ward and planning its walks.
//
// Players number carts and households from 1, and the game's own lists count from 0.
import json { Json }
import server/http { Request, Response, SignedIn }
import server/verbs { Verbs }
import ./access
import ./clock { shift_end, shift_start, time_text }
import ./game { Game }
import ./map
import ./plan { PlanError, read_legs }
import ./state { database, room_for_games }
import ./ward { early_leaving_time, late_opening_time, LaneKind, Routine, Ward }

pub fn add_routes(edit router: http.Router<Text>) {
  router.read("GET /games/:id/ward", show_ward)
  router.read("GET /games/:id/map", show_map)
  router.read("GET /games/:id/plan", show_plan)
  router.write("PUT /games/:id/plan", set_plan)
}

data WardView is Json { transfer_point: Text, carts: Int, shift: Text, lanes: List<LaneView> }
data LaneView { name: Text, kind: LaneKind, metres: Int, households: List<DoorView> }
data DoorView { number: Int, family: Text, people: Int, home: Text }

fn show_ward(caller: SignedIn<Text>, request: Request, id: Str) -> WardView {
  database.read(request, state => {
    ward = access.game(state, access.viewer_for(caller), id).ward
    WardView {
      transfer_point: ward.streets.corner_name(ward.streets.transfer_corner),
      carts: ward.size.carts,
      shift: "{time_text(shift_start)} to {time_text(shift_end)}",
      lanes: List.filled_by(ward.streets.lanes.size, lane => lane_view(ward, lane)),
    }
  })
}

fn lane_view(ward: Ward, lane: Size) -> LaneView {
  LaneView {
    name: ward.streets.lane_name(lane),
    kind: ward.lane_kinds[lane],
    metres: ward.streets.lanes[lane].metres,
    households: ward.households_on(lane).map(index => door_view(ward, index)),
  }
}

fn door_view(ward: Ward, index: Size) -> DoorView {
  household = ward.households[index]
  DoorView {
    number: index + 1,
    family: household.family,
    people: household.people,
    home: hours_at_home(household.routine),
  }
}

fn hours_at_home(routine: Routine) -> Text {
  match routine {
    :all_morning => "all morning"
    :leaves_early => "until {time_text(early_leaving_time)}"
    :opens_late => "from {time_text(late_opening_time)}"
  }
}

fn show_map(caller: SignedIn<Text>, request: Request, id: Str) -> Response {
  drawing = database.read(request, state => {
    game = access.game(state, access.viewer_for(caller), id)
    map.draw(game.ward, game.plan)
  })

  http.text(200, drawing)
}

type Number = Size where it >= 1

// A player can edit what they get, and send it back. It always has a list of cover for each cart.
data PlanView is Json { walks: List<List<Text>>, talks: List<Number>, cover: List<List<Text>> }

fn plan_view(game: Game) -> PlanView {
  PlanView {
    walks: game.plan.walks.map(walk => walk.map(leg => leg.name(game.ward.streets))),
    talks: game.plan.talks.map(household => Number(household + 1)),
    cover: List.filled_by(game.plan.walks.size, cart => {
      game.plan.cover_of(cart).map(leg => leg.name(game.ward.streets))
    }),
  }
}

fn show_plan(caller: SignedIn<Text>, request: Request, id: Str) -> PlanView {
  database.read(request, state => plan_view(access.game(state, access.viewer_for(caller), id)))
}

// A request says "no cover" by leaving `cover` out. If it's there, it needs a list for each cart,
// so `[]` is refused.
data NewPlan { walks: List<List<Text>>, talks: List<Number> = [], cover: List<List<Text>>? }
NewPlan is Json { null_is_none = false }

fn set_plan(caller: SignedIn<Text>, request: Request, id: Str, wanted: NewPlan) -> Response {
  room = room_for_games()
  database.write(request, caller, (state, tx) => {
    var game = access.game(state, access.writer_for(tx), id)
    apply_plan(edit game, wanted) catch e { return refusal(game.ward, e) }
    state.save_game(tx.user_id, id, game, room)
    http.json_of(200, plan_view(game))
  })
}

// A plan with several faults is refused for the first that's found, so the order here shows. A
// failure may leave `game` half changed, so don't save it then.
fn apply_plan(edit game: Game, wanted: NewPlan) {
  walks = read_legs(game.ward.streets, wanted.walks, :walk)
  cover = wanted.cover.map(named => read_legs(game.ward.streets, named, :cover))
  game.replan(walks, wanted.talks.map(number => Size(number - 1)))
  if take cover is some(lists) { game.arrange_cover(lists) }
}

// Every plan that can't be worked is refused by this reply, and not by failing. It has the shape of
// the server's other errors, whose messages can't hold a lane's name.
data Refusal is Json { error: Text, message: Text }

fn refusal(ward: Ward, problem: PlanError) -> Response {
  (code, message) = match problem {
    :wrong_number_of_walks => (
      "wrong_number_of_walks",
      "Give each of the {ward.size.carts} carts a walk, even an empty one.",
    )
    :no_such_lane(list, cart, at) =>
      ("no_such_lane", "Lane {at + 1} of {list.name} {cart + 1} isn't in this ward.")
    :lane_left_out(lane) => ("lane_left_out", "No cart walks {ward.streets.lane_name(lane)}.")
    :lane_repeated(lane) => ("lane_repeated", "{ward.streets.lane_name(lane)} is planned twice.")
    :no_such_household =>
      ("no_such_household", "The households are numbered from 1 to {ward.households.size}.")
    :wrong_number_of_covers => (
      "wrong_number_of_covers",
      "Give each of the {ward.size.carts} carts a list in the cover, even an empty one.",
    )
    :lane_covered_twice(lane) =>
      ("lane_repeated", "{ward.streets.lane_name(lane)} is covered twice.")
  }

  http.json(400, json.encode(Refusal { error: code, message }))
}
