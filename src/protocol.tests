test "a malformed line is told what's wrong" {
  expect parse("DANCE") fails :unknown_command
  expect parse("PUT /a") fails :usage
  expect parse("PUT a Title") fails :bad_address
  expect parse("PUT /a {"x".repeat(301)}") fails :bad_title
  expect parse("PUT /a \u{1b}[2J") fails :bad_text
  expect parse([0xff]) fails :bad_text
  expect parse("TREE /a") fails :bad_folder
  expect parse("RETIRE /a*") fails :bad_folder
  expect parse("MOVE /a/* /b/") fails :usage
  expect parse("MOVE /a /b PLEASE") fails :usage
  expect parse("MOVE /a/* /b/* TAKEOVER") fails :bad_address
  expect parse("TRANSFER /a") fails :usage
  expect parse("TRANSFER /a /b") fails :usage
  expect parse("RESUME 99999999999999999999") fails :usage
}

test "wherever a wildcard is taken, it's one just if its star is typed straight after a slash" {
  (before, after) = each(
    ("UNDO", ""),
    ("TRANSFER", "1"),
    ("RETIRE", ""),
    ("RETIRE", "GONE"),
    ("RETIRE", "/s"),
    ("MOVE", "/r/*"),
    ("MOVE /r/*", ""),
  )
  pieces = ["", "/", "q", ".", "..", "%2E", "%2e", "%2F"]
  for first in pieces {
    for second in pieces {
      for third in pieces {
        folder = "/p{first}{second}{third}"
        line = "{before} {folder}* {after}"
        if folder.ends_with("/") {
          expect parse(line) succeeds
        } else {
          expect parse(line) fails :bad_folder
        }
      }
    }
  }
}

test "no line makes the parser panic" (verb: Verb, rest: List<u8>) {
  _ = parse(concat(["{verb.name} ", rest])) catch _ { return }
}
