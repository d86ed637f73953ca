// Handles one connection. A write gets its reply only once it's on disk, and a read sees only
// what's on disk.
import cores
import error
import net
import server/auth_throttle
import server/config
import server/listener
import server/rules
import server/saved_state
import ./commands
import ./href { Host }
import ./protocol { Command, Query }
import ./queries
import ./reply
import ./session { Session }
import ./state { database }

const max_line_size = 128 << 10
const max_login_size = 1_000
const login_timeout = 1m

pub const options: listener.Options = listener.Options {
  idle_timeout: 30m,
  request_read_timeout: 5m,
  shutdown_timeout: 10s,
  files_per_connection: 0,
  memory_per_connection: 2 * max_line_size,
}

pub fn handle_connection(
  edit connection: listener.Connection,
  editors: config.Tokens,
  hosts: [Host],
) {
  // Nobody gets to a command without an editor's token.
  claim before run_session(_, _) { auth_throttle.verify_token_text returned :valid(_) }

  // The token that's checked is the one that this connection sent, and the session is its owner's.
  claim before run_session(_, session) {
    last protocol.parse_login returned some(sent)
      and last auth_throttle.verify_token_text(_, checked, known) returned :valid(owner)
      and checked == sent
      and identical(known, editors)
      and session.editor == owner
  }

  connection.send(reply.ok("Website Reorganizing Console; send LOGIN and your token"))
  connection.mark_idle()
  connection.idle_timeout = login_timeout

  // Anything but the right token closes the connection, since it may be some other protocol.
  token = protocol.parse_login(connection.read_line(max_login_size))
    else return connection.send("ERR denied send LOGIN and your token first\n")

  match auth_throttle.verify_token_text(connection.socket, token, editors) {
    :valid(editor) => {
      connection.idle_timeout = options.idle_timeout
      connection.send(reply.ok("hello {editor}; HELP lists the commands"))
      var session = Session { editor, hosts: copy hosts }
      run_session(edit connection, edit session)
    }
    :invalid => connection.send("ERR denied that isn't an editor's token\n")
    :try_later => connection.send("ERR busy too many wrong tokens; try again later\n")
  }
}

fn run_session(edit connection: listener.Connection, edit session: Session) {
  // Each command that's run is the line that the editor has just sent.
  claim before save(_, command) {
    last listener.Connection.read_line returned sent
      and last protocol.parse(parsed) returned :command(meant)
      and parsed == sent
      and meant == command
  }

  loop {
    connection.mark_idle()  // A shutdown doesn't wait for a connection that is between requests.
    line = connection.read_line(max_line_size) catch :too_long {
      connection.skip_line()
      connection.send(reply.rejected(:too_long))
      continue
    }

    if line.trim().is_empty() { continue }
    request = protocol.parse(line) catch reason {
      connection.send(reply.rejected(reason))
      continue
    }

    connection.send(match request {
      :query(query) => answer(session, query)
      :command(command) => save(edit session, command)
      :help => reply.ok("commands may be in either case", protocol.help_lines())
      :quit => return connection.send(reply.ok("goodbye"))
    })
  }
}

// A query may read the whole site, so it runs beside the other connections.
fn answer(session: Session, query: Query) -> Text {
  state = database.state()
  cores.compute(() => queries.run(state, session, query) catch reason { reply.rejected(reason) })
    else fail listener.EndReason.aborted
}

// Runs a command on a draft of the State, and returns its reply once the edits are on disk.
fn save(edit session: Session, command: Command) -> Text {
  claim before commands.run(_, _, given, _) { given == command }

  (response, updated) = database.change(rules.no_caller(), (state, tx) => {
    // A command that's rejected partway through saves nothing.
    claim after commands.run(_, _, _, _) failed _ { saved_state.Tx.rollback called }

    var draft = copy session
    accepted = commands.run(edit state, edit draft, command, tx.now) catch reason {
      tx.rollback()
      return (reply.rejected(reason), copy session)
    }

    (accepted, draft)
  }) catch failure {
    Log.line("can't save a change: {failure}")
    return explain_unsaved(failure)
  }

  session = updated
  response
}

fn explain_unsaved(failure: error.Error) -> Text {
  if failure.had_no_effect() {
    return "ERR not_saved nothing was changed; the server's log says why\n"
  }

  "ERR unconfirmed the change may or may not have been saved; look before you repeat it\n"
}

pub fn send_goodbye(socket: net.Conn, reason: listener.EndReason) {
  match reason {
    :full => _ = Net.write(socket, "ERR busy the console is full; try again later\n")
    :idle => _ = Net.write(socket, "ERR idle the connection was silent for too long\n")
    :draining | :too_long | :stopped(_) | :closed | :aborted => {}
  }
}
