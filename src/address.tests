test "an address has one spelling" {
  for (typed, expected) in [
    ("/", "/"),
    ("/Physics/", "/Physics/"),
    ("/physics", "/physics"),
    ("/%7eann/%61", "/~ann/a"),
    ("/zürich", "/z%C3%BCrich"),
    ("/z%c3%bcrich", "/z%C3%BCrich"),
    ("/a%2fb", "/a%2Fb"),
    ("/50%-off", "/50%25-off"),
    ("/a//b///", "/a/b/"),
    ("/a/./b/../c", "/a/c"),
    ("/a/b/%2e%2E", "/a/"),
    ("/../a", "/a"),
  ] {
    expect parse(typed) is some(address) and address == expected
  }
}

test "only a path is an address" {
  expect parse(each("", "a", "//host/a", "https://host/a", "/a?b", "/a#b", "/a\\b", "/a/*")) is none
}

test "the size limit applies after escaping" {
  expect parse("/" + "a".repeat(999)) is not none
  expect parse("/" + "a".repeat(1_000)) is none
  expect parse("/" + "é".repeat(200)) is none
}

test "an address that the console prints can be typed back" (pieces: List<u8>) {
  choices = ["/", ".", "%", "2", "e", "F", "é", "a", "%25", "%2A"]
  typed = "/" + pieces.map(piece => choices[piece % choices.size]).join("")
  if of_path(typed) is some(address) { expect parse(address) == some(address) }
}

test "a name is the same address whichever of its characters are escaped" (
  pieces: List<(u8, Bool)>,
) {
  // None of these is a hex digit, so a bare percent sign never begins an escape.
  choices = ["%", "x", "-", "é", "+", "*", "\""]
  var name = "", mixed = ""
  for (piece, is_escaped) in pieces.first_items(100) {
    character = choices[piece % choices.size]
    name.add(character)
    mixed.add(if is_escaped { character.bytes.percent_encode(ascii_set("")) } else { character })
  }

  expect of_path("/{mixed}") is some(address)
    and of_path("/{name}") == some(address)
    and address.percent_decode() == some("/{name}")
}

test "an index name is one file name, with one spelling" {
  expect parse_index_name(each("index.html", "%69ndex%2Ehtml")) == some("index.html")
  expect parse_index_name("ä.html") == some("%C3%A4.html")
  for text in [
    "",
    "a/b",
    "/a",
    "a/",
    "./a",
    ".",
    "..",
    "%2e",
    "a?b",
    "a#b",
    "*",
    "a".repeat(1_000),
  ] {
    expect parse_index_name(text) is none
  }
}

test "a folder's page has the other two of its three addresses as aliases" {
  for (page, expected) in [
    ("/f/", "/f /f/index.html"),
    ("/e/f/index.html", "/e/f /e/f/"),
    ("/", "/index.html"),
    ("/index.html", "/"),
    ("/f", ""),
    ("/f/my-index.html", ""),
    ("/f/Index.html", ""),
    ("/f/index.html/", "/f/index.html /f/index.html/index.html"),
  ] {
    expect aliases(Address(page), "index.html").join(" ") == expected
    expect aliases(Address(page), none).is_empty()
  }
}

test "what's too long to be an address isn't an alias" {
  expect aliases(Address("/{"f".repeat(988)}/"), "index.html").size == 2
  expect aliases(Address("/{"f".repeat(989)}/"), "index.html") == [Address("/{"f".repeat(989)}")]
}
