test "a malformed line is told what's wrong" {
  expect parse("DANCE") fails :unknown_command
  expect parse("PUT /a") fails :usage
  expect parse("PUT a Title") fails :bad_address
  expect parse("PUT /a {"x".repeat(301)}") fails :bad_title
  expect parse("PUT /a \u{1b}[2J") fails :bad_text
  expect parse([0xff]) fails :bad_text
  expect parse("TREE /a") fails :bad_folder
  expect parse("RETIRE /a*") fails :bad_folder
  expect parse("MOVE /a/* /b/") fails :usage
  expect parse("MOVE /a /b PLEASE") fails :usage
  expect parse("MOVE /a/* /b/* TAKEOVER") fails :bad_address
  expect parse("TRANSFER /a") fails :usage
  expect parse("TRANSFER /a /b") fails :usage
  expect parse("RESUME 99999999999999999999") fails :usage
}

test "no line makes the parser panic" (verb: Verb, rest: List<u8>) {
  _ = parse(concat(["{verb.name} ", rest])) catch _ { return }
}
