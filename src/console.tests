// A console with no network and no disk, for the tests of the commands.
import server/saved_state
import ./commands
import ./protocol
import ./queries
import ./reply
import ./review { Review }
import ./session { Session }
import ./state { State }

pub type TestConsole {
  pub state: State = State {},
  pub session: Session = Session { editor: "ann", hosts: ["example.edu"] },
}

// Returns a console that has accepted each line of the script.
pub fn console_after(script: Str) -> TestConsole {
  var console = TestConsole {}
  console.run(script)
  console
}

// A small site whose folders' pages have aliases, after the script.
pub fn indexed_site(script: Str = "") -> TestConsole {
  console_after("""
    PUT /astro/ Astronomy
    PUT /astro/staff Staff
    PUT /physics/ Physics
    PUT /x X
    INDEX index.html
    {script}
    """)
}

// Runs a script in change set 1, on a site of four pages.
pub fn with_staged(script: Str) -> TestConsole {
  console_after("PUT /b B\nPUT /c C\nPUT /d D\nPUT /e E\nOPEN Slow\n{script}")
}

// Runs one script in change set 1, and then another in change set 2.
pub fn two_change_sets(first: Str, second: Str) -> TestConsole {
  var console = console_after("""
    PUT /astro/ Astronomy
    PUT /astro/news/a A
    PUT /astro/news/b B
    PUT /astro/staff Staff
    PUT /physics/ Physics
    PUT /x X
    LINKS /physics/ /astro/news/a /astro/staff
    OPEN Later
    {first}
    """)
  console.run("OPEN Now\n{second}")
  console
}

pub fn TestConsole.run(edit self, script: Str) {
  for line in script.lines() {
    expect @send(line).lines().last() is some(last) and last.starts_with("OK")
  }
}

// Returns the reply, without its final line break.
pub fn TestConsole.send(edit self, line: Str) -> Text {
  response = @respond(line) catch reason { reply.rejected(reason) }
  response.trim_end()
}

// Reviews the change set, which has to be ready, and returns the line that publishes it.
pub fn TestConsole.approve(edit self) -> Text { publish_line(@send("REVIEW")) }

// How much of the limit on a publication's size the change set uses.
pub fn TestConsole.counted_size(self) -> Int {
  Review(@state, @session.change_id(), @session.hosts).size
}

// The lines that begin with one of these words.
pub fn lines_of(output: Str, words: [Str]) -> List<Text> {
  output.lines().filter(line => words.has(line.cut(' ').0)).map(line => copy line)
}

// The review's lines that begin with this word.
pub fn TestConsole.reviewed(edit self, word: Str) -> Text {
  lines_of(@send("REVIEW"), [word]).join("\n")
}

pub fn publish_line(review: Str) -> Text {
  review.cut_text("\nOK ready; send ").1 else panic("the change set isn't ready: {review}")
}

// Stages the script's steps in a new change set, and returns the reply to publishing it.
pub fn TestConsole.publish(edit self, script: Str) -> Text {
  @run("OPEN Reorganization\n{script}")
  line = @approve()
  @send(line)
}

// Publishes these steps in another change set, and goes back to the one that was being worked in.
pub fn TestConsole.publish_elsewhere(edit self, steps: Str) {
  id = @session.change_id()
  expect @publish(steps).contains("\nOK published ")
  @run("RESUME {id}")
}

// Returns the word that follows ERR.
pub fn TestConsole.rejection(edit self, line: Str) -> Text {
  response = @send(line)
  expect response.starts_with("ERR ")
  response.words().list()[1]
}

fn TestConsole.respond(edit self, line: Str) -> Text {
  match protocol.parse(line) {
    :query(query) => queries.run(@state, @session, query)
    :command(command) => {
      var draft = copy @state, tx = saved_state.fake_tx("", Moment.epoch())
      response = commands.run(edit draft, edit @session, command, tx.now)
      saved_state.run_rules(@state, draft, edit tx)
      expect tx.broken_rule is none
      @state = draft
      response
    }
    else => panic("only a real connection handles that")
  }
}
