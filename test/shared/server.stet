// Starting and stopping the built server, whose path is in PROGRAM. It keeps its data in data/.
import exec
import io
import settings
import unix

// Starts the server, and waits until it says that it's ready.
pub fn start(memory_limit: Setting? = none) -> exec.Child {
  program = settings.program("PROGRAM") else panic("PROGRAM isn't set")
  var options = exec.Start { output: :pipe, error: :inherit, overrides: exec.any_environment() }
  if memory_limit is some(limit) {
    options.settings.push(exec.EnvVar { name: "STET_MEMORY", value: limit })
  }

  :started(server) = exec.start(program, options) else panic("the server didn't start")
  if Exec.stream(server, :output)?.next() is none { panic("the server didn't start") }
  server
}

pub fn stop(server: exec.Child) {
  // On Windows, :term is a kill.
  if exec.stop(server, :term, 10s) is not :exited(0) and Process.system() is not :windows {
    panic("the server didn't stop cleanly")
  }
}

pub fn kill(server: exec.Child) { _ = exec.stop(server, :kill, 0s) }

// Makes the data folder from an embedded copy of one that an earlier version wrote.
pub fn unpack(files: [(Str, [u8])]) {
  folder: Path = "data"
  io.make_folders("{folder}/store")
  for (name, contents) in files {
    io.save(folder.inside(name) else panic("the name is a relative path"), contents)
  }
}
