// Runs README.md's examples of playing on the built server, and checks that they print what it
// shows.
import exec
import io
import settings
import ./shared/readme { code_lines }
import ./shared/server { start, stop }

const sections = ["Playing a first week", "Finding a neglected lane", "Arranging cover"]

fn shell(commands: Str) -> Text { exec.output(exec.any_shell("sh", commands)) }

fn main() {
  _ = shell("command -v curl && command -v jq") catch _ {
    skip_file = settings.path("SKIP_FILE") else panic("SKIP_FILE isn't set")
    return io.save(skip_file, "the examples need curl and jq")
  }

  server = start()
  commands = sections.flat_map(heading => code_lines(heading, "sh")).join("\n")
  printed = shell("set -e\n" + commands.replace("127.0.0.1:8080", "$URL"))
  for shown in sections.flat_map(heading => code_lines(heading, "json")) {
    if not printed.lines().has(shown) { panic("the examples didn't print {shown}") }
  }

  stop(server)
}
