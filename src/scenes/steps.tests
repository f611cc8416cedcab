// What a player does, for every scene to use.
import json { Json }
import server/scenarios { anonymous, as_user, Reply, TestClient }

pub fn sign_up(name: Str) -> TestClient { sign_in("/join", name) }

pub fn log_in(name: Str) -> TestClient { sign_in("/login", name) }

fn sign_in(route: Str, name: Str) -> TestClient {
  as_user(name).with_login(anonymous().post(route, "name={name}&password={name}+password", :form))
}

pub fn delete_account(player: TestClient, password: Str) -> Reply {
  player.call("DELETE", "/me", json.object().put("password", password).finish())
}

// This is the ward of README.md's examples.
pub const ward_2 = `{"seed":2,"size":"small"}`

// Starts a game, and returns its path.
pub fn new_game(player: TestClient, options: Str = `{"seed":7,"size":"small"}`) -> Text {
  "/games/{player.post("/games", options).text_at("id")}"
}

pub data SentPlan is Json {
  walks: List<List<Text>>,
  talks: List<Int> = [],
  cover: List<List<Text>>? = none,
}

pub fn plan_of(player: TestClient, game: Str) -> SentPlan {
  json.try_decode<SentPlan>(player.get("{game}/plan").body) else panic("that's not a plan")
}

pub fn send_plan(player: TestClient, game: Str, plan: SentPlan) -> Reply {
  player.put("{game}/plan", json.encode(plan))
}
