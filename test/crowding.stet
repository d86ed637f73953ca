// Checks that the built server answers promptly when many steps name one well-linked address.
import exec
import net
import settings
import tasks
import ./harness { Client, sign_in, start_server }

const link_count = 100_000
const move_count = 5_000
const client_count = 20
const time_allowed = 5s

fn load_site(port: net.Port) {
  _ = tasks.map_index(client_count, first => {
    var client = sign_in(port)
    for page in first..link_count by client_count {
      _ = client.send("PUT /p/{page} Page")
      _ = client.send("LINKS /p/{page} /news/")
    }

    for page in first..move_count by client_count { _ = client.send("PUT /astro/{page} Page") }
  })
}

// `ending` is how the reply's last line has to begin.
fn check_prompt(edit editor: Client, line: Str, ending: Str) {
  started = Clock.monotonic()
  reply = editor.ask(line)
  elapsed = Clock.monotonic() - started
  if elapsed > time_allowed { panic("{line} took {elapsed}, and began with {reply[0]}") }

  last = reply[reply.size - 1]
  if not last.starts_with(ending) { panic("{line} got {last}, and not {ending}") }
}

fn main() {
  port = settings.port("PORT") else panic("PORT isn't set")
  server = start_server(port)
  load_site(port)

  var editor = sign_in(port)
  _ = editor.send("PUT /news/ News")
  _ = editor.send("OPEN Mistaken")
  for page in 0..move_count { _ = editor.send("MOVE /astro/{page} /news/") }

  check_prompt(edit editor, "REVIEW", "OK not ready: 5,000 problems and 0 questions")
  check_prompt(edit editor, "PUBLISH x", "ERR blocked ")

  if exec.stop(server, :term, 20s) is not :exited(0) { panic("the server didn't stop cleanly") }
}
