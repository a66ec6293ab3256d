// Gives the built server too little memory to work out a page from all of its stories, and checks
// that an editor can still find their way around.
import exec
import settings
import ./built_desk { ask, start_server, with_editor }

const story_count = 6_000  // A page sets aside 36 MB for these.

fn main() {
  port = settings.port("PORT") else panic("PORT isn't set")
  server = start_server(port, more_settings: [exec.EnvVar { name: "STET_MEMORY", value: "32M" }])
  with_editor(port, connection => {
    for number in 0..story_count { _ = ask(edit connection, "FILE s{number} : Story") }

    _ = ask(edit connection, "STORIES", "OK 100 of 6,000 stories")
  })

  if exec.stop(server, :term, 10s) is not :exited(0) { panic("the server didn't stop cleanly") }
}
