// Makes a backup of the built server and restores it, by running README.md's own commands.
import exec
import json { Json }
import settings
import web

const readme: Str = embed "../README.md"
const login = `{"name":"ann","password":"a long password"}`

data Joined is Json { token: Text }
data Game is Json { id: Text, days_played: Int }
data Total { missed: Int }
data Report is Json { total: Total }

// Starts the server, and waits until it says that it's ready.
fn start() -> exec.Child {
  program = settings.program("PROGRAM") else panic("PROGRAM isn't set")
  options = exec.Start { output: :pipe, error: :inherit, overrides: exec.any_environment() }
  :started(server) = exec.start(program, options) else panic("the server didn't start")
  if Exec.stream(server, :output)?.next() is none { panic("the server didn't start") }
  server
}

fn run(line: Str) { _ = exec.output(exec.any_shell("sh", line)) }

// Runs the indented lines of the section that has this heading.
fn follow(heading: Str) {
  (_, after) = readme.cut_text("\n### {heading}\n")
  (section, _) = (after else panic("README.md has no section on {heading}")).cut_text("\n#")
  for line in section.lines() {
    if line.starts_with("    ") { run(line) }
  }
}

fn main() {
  // A data folder may be a link, and then a careless copy is only another link to the same files.
  run("mkdir elsewhere && ln -s elsewhere data")

  url = settings.url("URL") else panic("URL isn't set")
  var api = web.Client { site: web.site(url) }, server = start()
  api.auth = web.bearer_from_secret(copy api.post_json<Joined>("/join", login).token, url)
  id = api.post_json<Game>("/games", `{"seed":2,"size":"small"}`).id
  if api.post_json<Report>("/games/{id}/weeks", `{}`).total.missed != 111 {
    panic("the first week has changed")
  }

  (reports, last_log) = (api.get("/games/{id}/weeks").body, api.get("/games/{id}/log").body)
  _ = exec.stop(server, :term, 10s)
  follow("Making a backup")

  // The second time shows that playing on from a backup doesn't use it up.
  for _ in 0..2 {
    server = start()
    _ = api.post("/games/{id}/weeks", :json(`{}`))
    _ = exec.stop(server, :term, 10s)
    follow("Restoring a backup")

    server = start()
    api.auth = web.bearer_from_secret(copy api.post_json<Joined>("/login", login).token, url)
    if api.get_json<Game>("/games/{id}").days_played != 7 { panic("the game isn't as it was") }
    if api.get("/games/{id}/weeks").body != reports { panic("the report isn't as it was") }
    if api.get("/games/{id}/log").body != last_log { panic("the log isn't as it was") }
    _ = exec.stop(server, :term, 10s)
  }
}
