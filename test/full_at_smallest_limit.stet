// Fills the built server at the smallest limit that README.md gives, with years of the worst plan.
// The week that doesn't fit is refused whole, and is played once a game has been deleted.
import json
import web
import ./shared/player {
  delete_game, Game, large_ward, new_game, Plan, plan_of, play_week, Refusal, send, set_plan,
  sign_up, status_of, worst_plan,
}
import ./shared/server { kill, start }

const full = Refusal { error: "memory", message: "The server is full. Delete a game to make room." }

// Plays one game after another until a week is refused. Returns their ids, and how many weeks of
// the last one were played.
fn play_until_full(api: web.Client) -> (List<Text>, Int) {
  var ids = List<Text>()
  for _ in 0..20 {
    id = new_game(api, large_ward)
    ids.push(id)
    set_plan(api, id, worst_plan(api, id))
    for weeks in 0..52 {
      reply = send(api, "/games/{id}/weeks", web.Request { method: "POST" })
      if reply.status == 201 { continue }
      if reply.status != 507 or json.decode<Refusal>(reply.body) != full {
        panic("a week got {reply.status}, but not for want of room")
      }

      return (ids, weeks)
    }
  }

  panic("the server never filled up")
}

fn main() {
  server = start("160M")
  api = sign_up("ann")
  (ids, weeks) = play_until_full(api)
  [first, .., last] = ids else panic("one year should fit")
  days = 7 * weeks
  if api.get_json<Game>("/games/{last}").days_played != days
      or status_of(api, "GET", "/games/{last}/log?day={days + 1}") != 404 {
    panic("some of the refused week was saved")
  }

  // Each of these fails unless it gets a 2xx.
  _ = api.get("/games/{last}/preview")
  set_plan(api, last, Plan { ..plan_of(api, last), talks: [] })
  delete_game(api, first)
  _ = play_week(api, last)
  kill(server)
}
