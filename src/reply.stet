// A reply is any number of lines of data, and then one line that begins with OK or ERR. A line of
// data begins with a lower-case word, so it can't be taken for the last line.
import ./rejection { Rejection }

pub fn ok(summary: Str, lines: [Text] = []) -> Text {
  var reply = ""
  for line in lines { reply.add("{line}\n") }

  reply + "OK {summary}\n"
}

pub fn rejected(reason: Rejection) -> Text { "ERR {reason.name} {reason.explanation}\n" }
