// What a player sends to the built server, whose address is in URL, and what they read from it.
// Apart from `send` and `status_of`, a call fails unless it gets a 2xx.
import json { Json }
import settings
import web

pub const large_ward = `{"seed":91,"size":"large"}`
pub const small_ward = `{"seed":2,"size":"small"}`

const usual_password = "a long password"

data Joined is Json { token: Text }
pub data Game is Json { id: Text, days_played: Int }
data Games is Json { games: List<Game> }
pub data Plan is Json { walks: List<List<Text>>, talks: List<Int>, cover: List<List<Text>>? = none }
pub data Total { collected: Int, out: Int, missed: Int }
pub data Summary is Json { total: Total }
pub data Report is Json { total: Total, neglected_lanes: List<Text>? }
pub data Household { number: Int, bags_waiting: Int }
data Households is Json { households: List<Household> }
pub data Refusal is Json { error: Text, message: Text }

pub fn sign_up(name: Str) -> web.Client { sign_in("/join", name, usual_password) }

pub fn log_in(name: Str, password: Str = usual_password) -> web.Client {
  sign_in("/login", name, password)
}

fn sign_in(route: Url, name: Str, password: Str) -> web.Client {
  url = settings.url("URL") else panic("URL isn't set")
  var api = web.Client { site: web.site(url) }
  login = json.object().put("name", name).put("password", password).finish()
  api.auth = web.bearer_from_secret(copy api.post_json<Joined>(route, login).token, url)
  api
}

pub fn delete_account(api: web.Client) {
  body = json.object().put("password", usual_password).finish()
  _ = api.request("/me", web.Request { method: "DELETE", body: :json(body) })
}

pub fn send(api: web.Client, url: Url, call: web.Request) -> web.Response {
  :response(reply) = api.send(url, call) else panic("there was no reply")
  reply
}

pub fn status_of(api: web.Client, method: Str, url: Url) -> Int {
  send(api, url, web.Request { method }).status
}

// Starts a game, and returns its id.
pub fn new_game(api: web.Client, ward: Str) -> Text { api.post_json<Game>("/games", ward).id }

pub fn games_of(api: web.Client) -> List<Game> { api.get_json<Games>("/games").games }

pub fn delete_game(api: web.Client, id: Str) {
  status = status_of(api, "DELETE", "/games/{id}")
  if status != 204 { panic("deleting a game got {status}") }
}

pub fn households_of(api: web.Client, id: Str) -> List<Household> {
  api.get_json<Households>("/games/{id}/households").households
}

pub fn plan_of(api: web.Client, id: Str) -> Plan { api.get_json<Plan>("/games/{id}/plan") }

pub fn set_plan(api: web.Client, id: Str, plan: Plan) {
  _ = api.request("/games/{id}/plan", web.Request { method: "PUT", body: :json(json.encode(plan)) })
}

// The worst that a player can do. One cart walks every lane and talks at every door, so most
// households pile up bags.
pub fn worst_plan(api: web.Client, id: Str) -> Plan {
  walks = plan_of(api, id).walks
  Plan {
    walks: [walks.flat_map(walk => walk)] + List.filled(walks.size - 1, List<Text>()),
    talks: households_of(api, id).map(household => household.number),
  }
}

pub fn play_day(api: web.Client, id: Str) -> Summary {
  api.post_json<Summary>("/games/{id}/days", `{}`)
}

pub fn play_week(api: web.Client, id: Str) -> Report {
  api.post_json<Report>("/games/{id}/weeks", `{}`)
}

pub fn play_year(api: web.Client, id: Str) {
  for _ in 0..52 { _ = play_week(api, id) }
}
