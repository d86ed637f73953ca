// Starts the built server and talks to it, for the scripts in this folder.
import exec
import net
import streams
import tasks

const token: Literal = "0123456789abcdef0123"
const client_count = 20

pub type Client { socket: net.Conn, lines: streams.LineReader }

pub fn sign_in(port: net.Port) -> Client {
  var client = Client {
    socket: net.connect("127.0.0.1", port),
    lines: streams.LineReader.new_fail_fast(4_096),
  }

  _ = client.receive()
  _ = client.send("LOGIN {token}")
  client
}

// Returns the reply's lines, which have to end with OK.
pub fn Client.send(edit self, line: Str) -> List<Text> {
  reply = @ask(line)
  if reply.last() is some(last) and last.starts_with("ERR ") { panic("the server said {last}") }
  reply
}

// Returns the reply's lines, which may end with ERR.
pub fn Client.ask(edit self, line: Str) -> List<Text> {
  @socket.add("{line}\n")
  @receive()
}

fn Client.receive(edit self) -> List<Text> {
  var reply = List<Text>()
  while @socket.next_line(edit @lines) {
    line = @lines.line().utf8_lossy()
    reply.push(line)
    if line.starts_with("OK ") or line.starts_with("ERR ") { return reply }
  }

  panic("the server closed the connection")
}

pub fn Client.publish(edit self) -> List<Text> {
  @send(@send("REVIEW").last()?.cut_text("; send ").1 else panic("not ready"))
}

// Sends each page's lines in order, with the pages shared out among many clients.
pub fn load_pages(port: net.Port, page_count: Int, lines_for: fn(Int) -> List<Text>) {
  _ = tasks.map_index(client_count, first => {
    var client = sign_in(port)
    for page in first..page_count by client_count {
      for line in lines_for(page) { _ = client.send(line) }
    }
  })
}

pub fn check_count(reply: [Text], word: Str, expected: Int) {
  count = reply.count(line => line.starts_with("{word} "))
  if count != expected {
    panic("expected {expected} lines of {word}, and got {count}")
  }
}

pub fn start_server(port: net.Port) -> exec.Child {
  program = Env.get("PROGRAM") else panic("PROGRAM isn't set")
  arguments = ["--listen", "127.0.0.1:{port}", "--data", "data", "--host", "example.edu"]
  start = exec.Start {
    output: :pipe,
    error: :inherit,
    settings: [exec.EnvVar { name: "EDITORS", value: "ann:{token}" }],
  }

  :started(server) =
    exec.start(exec.any_program(program, arguments), start) else panic("the server didn't start")
  if Exec.stream(server, :output)?.next() is none { panic("the server didn't start") }
  server
}
