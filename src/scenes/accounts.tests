// Signing up, logging in and logging out. Deleting an account is in deleting.tests.
import server/scenarios { anonymous }
import /src/main { with_server }
import ./steps { log_in, sign_up }

with scenarios

test "logging out ends that session, and no other" {
  with_server(() => {
    (first, second) = (sign_up("ann"), log_in("ann"))
    expect first.post("/logout", "").status() == 204
    expect first.get("/games").status() == 401 and second.get("/games").status() == 200
  })
}

test "signing up needs a name that's free in any case, and a password that isn't short" {
  with_server(() => {
    _ = sign_up("ann")
    for (body, status, code) in [
      (`{"name":"ann","password":"a long password"}`, 409, "taken"),
      (`{"name":"ANN","password":"a long password"}`, 409, "taken"),
      (`{"name":"bo","password":"short"}`, 400, "bad_password"),
    ] {
      refused = anonymous().post("/join", body)
      expect refused.status() == status and refused.text_at("error") == code
    }
  })
}
