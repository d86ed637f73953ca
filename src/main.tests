// These tests run the real main on a simulated network, disk and clock.
import server/scenarios {
  checkpoint, power_loss, send_sigterm, set_disk_fault, start, wait, write_bytes,
}

with scenarios

// Starts the server, with Ann signed in on the connection "ann".
fn with_server(scenario: fn()) {
  editors = "EDITORS=ann:ann-0123456789abcdef,bob:bob-0123456789abcdef"
  scenarios.run(
    main,
    settings: ["--listen", "127.0.0.1:8090", "--data", "data", "--host", "example.edu", editors],
    () => {
      sign_in("ann")
      scenario()
    },
  )
}

// Opens a connection, which has the editor's name.
fn sign_in(editor: Str) {
  reply = send(editor, "LOGIN {editor}-0123456789abcdef")
  expect reply.ends_with("\nOK hello {editor}; HELP lists the commands")
}

// Sends a line on the named connection, which stays open. Returns the reply, which is empty if
// there wasn't one.
fn send(connection: Str, line: Str) -> Text {
  write_bytes(connection, "{line}\n", 10s).bytes().utf8_lossy().trim_end()
}

test "a confirmed page survives a power failure" {
  with_server(() => {
    expect send("ann", "PUT /a A") == "OK saved /a"
    power_loss()
    start([])
    sign_in("bob")
    expect send("bob", "TREE") == "page /a A\nOK 1 page"
  })
}

test "a write that can't be saved says so, and isn't visible" {
  with_server(() => {
    set_disk_fault(:full)
    expect send("ann", "PUT /a A").starts_with("ERR not_saved ")
    expect send("ann", "TREE") == "OK 0 pages"
  })
}

test "a mistake doesn't end the session, and QUIT does" {
  with_server(() => {
    expect send("ann", "\r\nDANCE").starts_with("ERR unknown_command ")
    expect send("ann", "PUT /a {"x".repeat(200_000)}").starts_with("ERR too_long ")
    expect send("ann", "help\r").contains("help TREE [folder/] ")

    last = write_bytes("ann", "QUIT\n", 1s)
    expect last.bytes() == "OK goodbye\n" and last.is_closed()
  })
}

test "a shutdown doesn't wait for an idle editor" {
  with_server(() => {
    expect send("ann", "TREE") == "OK 0 pages"
    since = checkpoint()
    send_sigterm()
    expect since.exit_codes() == [0]
    expect checkpoint().at - since.at < 1_000
  })
}

test "without a token, the connection is closed and no command runs" {
  with_server(() => {
    first = each("TREE", "LOGIN", "LOGIN ann", "LOGIN ann-0123456789abcdeX")
    reply = write_bytes("stranger", "{first}\nPUT /a A\nTREE\n", 1s)
    expect reply.bytes().utf8_lossy().lines() is [_, last] and last.starts_with("ERR denied ")
    expect reply.is_closed()
    expect send("ann", "TREE") == "OK 0 pages"
  })
}

test "a stranger gets a minute to sign in, and an editor may be silent for longer" {
  with_server(() => {
    expect write_bytes("stranger", "", 1s).bytes().starts_with("OK Website Reorganizing Console")
    wait(2m)
    expect write_bytes("stranger", "", 1s).is_closed()
    expect send("ann", "TREE") == "OK 0 pages"
  })
}
