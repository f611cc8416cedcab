// The routes that start, list and delete a player's games.
import error
import json { Json }
import server/http { Created, Reply, Request, Response, SignedIn }
import server/verbs { Verbs }
import ./access
import ./game { Game }
import ./goal { goal_lane_served_percent, goal_served_percent, goal_sorted_percent }
import ./state { database, room_for_games }
import ./views { MorningView }
import ./ward { Seed, WardSize }
import ./weeks { leaves_no_lane_behind }

pub fn add_routes(edit router: http.Router<Text>) {
  router.write("POST /games", create)
  router.read("GET /games", list)
  router.read("GET /games/:id", show)
  router.write("DELETE /games/:id", delete)
}

// `next_morning` is none once the game is over.
data GameView {
  id: Text,
  seed: Seed,
  size: WardSize,
  days_played: Int,
  next_morning: MorningView?,
  goal: GoalView,
}

GameView is Json { writes_null = true }

data GoalView {
  sorted_percent: Int,
  served_percent: Int,
  lane_served_percent: Int,
  met_in_week: Int?,
}

GoalView is Json { writes_null = true }

fn game_view(id: Str, game: Game) -> GameView {
  // A game is never shown as won in a week that neglected a lane.
  claim if result.goal.met_in_week is some(week) {
    1 <= week <= game.weeks().size and leaves_no_lane_behind(game.weeks()[week - 1])
  }

  morning = game.next_morning()
  GameView {
    id,
    seed: game.ward.seed,
    size: game.ward.size,
    days_played: game.days_played(),
    goal: GoalView {
      sorted_percent: goal_sorted_percent,
      served_percent: goal_served_percent,
      lane_served_percent: goal_lane_served_percent,
      met_in_week: game.weeks().find_where(week => week.meets_goal()).map(index => index + 1),
    },
    next_morning: if game.is_over() {
      none
    } else {
      views.morning_view(morning.day, morning.conditions)
    },
  }
}

data NewGame is Json { seed: Seed? = none, size: WardSize = :medium }

fn create(caller: SignedIn<Text>, request: Request, new: NewGame) -> Response {
  game = Game(new.seed else Seed(Random.below(1_000_000)), new.size)
  room = room_for_games()
  database.write(request, caller, (state, tx) => {
    id = tx.new_id()
    state.add_game(tx.user_id, id, game, room)
    Created(game_view(id, game)).respond()
  })
}

data GamesView is Json { games: List<GameView> }

fn list(caller: SignedIn<Text>, request: Request) -> GamesView {
  database.read(request, state => GamesView {
    games: access.map_games(state, access.viewer_for(caller), game_view),
  })
}

fn show(caller: SignedIn<Text>, request: Request, id: Str) -> GameView {
  database.read(request, state => game_view(id, access.game(state, access.viewer_for(caller), id)))
}

fn delete(caller: SignedIn<Text>, request: Request, id: Str) -> Response {
  database.write(request, caller, (state, tx) => {
    if not state.games.has(access.writer_for(tx).key(id)) { fail error.not_found() }
    tx.allow_when_full()
    state.remove_game(tx.user_id, id)
    http.empty(204)
  })
}
