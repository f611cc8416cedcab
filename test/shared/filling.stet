// Playing until a server has no room left.
import tasks
import web
import ./player { large_ward, new_game, set_plan, sign_up, small_ward, status_of, worst_plan }

pub type YearPlan = inherited | worst

// Starts a large game and plays all of it. Returns false if the server has no room for that.
pub fn try_year(api: web.Client, year_plan: YearPlan) -> Bool {
  id = new_game(api, large_ward) catch _ { return false }
  if year_plan is :worst {
    plan = worst_plan(api, id)
    set_plan(api, id, plan) catch _ { return false }
  }

  for _ in 0..52 {
    if not try_week(api, id) { return false }
  }

  true
}

fn try_week(api: web.Client, id: Str) -> Bool {
  for tries in 0..4 {
    if tries > 0 { _ = tasks.sleep(2s) }
    if status_of(api, "POST", "/games/{id}/weeks") == 201 { return true }
  }

  false
}

// `other` starts a small game, and then player0, player1 and so on each play 20 years, until play
// is refused.
pub fn fill(year_plan: YearPlan) {
  _ = new_game(sign_up("other"), small_ward)
  for number in 0..6 {
    api = sign_up("player{number}")
    for _ in 0..20 {
      if not try_year(api, year_plan) { return }
    }
  }

  panic("the server never filled up")
}
