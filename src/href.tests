import url

const hosts: List<Host> = ["www.example.edu", "example.edu:8080"]

test "a link is resolved as a browser would" {
  for (href, expected) in [
    ("g", "/b/c/g"),
    ("./g/", "/b/c/g/"),
    ("/g", "/g"),
    ("?y", "/b/c/d"),
    ("#s", "/b/c/d"),
    ("g?y/../x#s/../x", "/b/c/g"),
    (".", "/b/c/"),
    ("..", "/b/"),
    ("../../../g", "/g"),
    ("%2e%2e/zürich", "/b/z%C3%BCrich"),
    ("..//g", "/b/g"),
    ("//www.example.edu/g", "/g"),
    ("HTTPS://WWW.example.edu:443", "/"),
    ("http://example.edu:8080/g", "/g"),
  ] {
    expect target(href, "/b/c/d", hosts) is some(found) and found == expected
  }
}

test "a link to another host, port or scheme leaves the site" {
  href = each(
    "https://other.edu/g",
    "//www.example.edu.evil.com/g",
    "https://www.example.edu@evil.com/g",
    "https://www.example.edu:8443/g",
    "http://example.edu/g",
    "ftp://www.example.edu/g",
    "mailto:ann@example.edu",
  )
  expect is_acceptable(href, "/a") and target(href, "/a", hosts) is none
}

// One of the ways to write a server's name and port. Port 0 stands for the usual ones.
fn any_spelling(name: Str, port: Int) -> Text {
  suffix = if port == 0 { each("", ":", ":80", ":443") } else { each(":{port}", ":0{port}") }
  each(name, name.upper_ascii(), "{name}.") + suffix
}

test "a link is the site's own exactly when it names the same server, however each is spelled" {
  servers = [("example.edu", 0), ("example.edu", 8080), ("www.example.edu", 0)]
  (own, linked) = (servers[each(0..3)], servers[each(0..3)])
  host = Host(any_spelling(own.0, own.1))
  href = "https://{any_spelling(linked.0, linked.1)}/g"
  expect (target(href, "/a", [host]) is not none) == (own == linked)
}

test "a link can reach any host that the server accepts" (pieces: List<u8>) {
  choices = ["example", ".", "edu", ":", "443", "8080", "-"]
  text = pieces.first_items(6).map(piece => choices[piece % choices.size]).join("")
  if Host.of(text) is some(host) { expect target("//{host}/g", "/a", [host]) == some("/g") }
}

test "an href that browsers disagree on, or that leads to no address, isn't accepted" {
  expect not is_acceptable(each("a\\b", "http:g", "///g"), "/a")
  expect is_acceptable("g".repeat(999), "/a") and not is_acceptable("g".repeat(999), "/a/")
  expect not is_acceptable("?" + "g".repeat(2_000), "/a")
}

test "a rewritten link keeps its style, query and fragment" {
  expect aimed_at("old?x=/#top", "/a/b/page", "/a/c/new", hosts) == "../c/new?x=/#top"
  expect aimed_at("/old#a?b", "/a/b/page", "/a/c/new", hosts) == "/a/c/new#a?b"
  expect aimed_at("//www.example.edu?q", "/a", "/home", hosts) == "//www.example.edu/home?q"
  expect aimed_at("http://www.example.edu/", "/a", "/b/", hosts) == "http://www.example.edu/b/"
  expect aimed_at("old", "/a/page", "/a/", hosts) == "./"
  expect aimed_at("old", "/a/page", "/a", hosts) == "../a"
  expect aimed_at("old", "/a/page", "/a/talk:2", hosts) == "./talk:2"
  expect aimed_at("./x/../new", "/a/page", "/a/new", hosts) == "./x/../new"
}

// Every address of up to three segments, from a few awkward ones.
fn small_addresses() -> List<Address> {
  segments = ["", "/a", "/ab", "/a:b", "/%2F", "/..."]
  var found = Set<Address>()
  for a in segments {
    for b in segments {
      for c in ["", "/", "/a", "/a/"] { found.add(address.of_path("/{a}{b}{c}") else panic("bad")) }
    }
  }

  found.keys()
}

test "the URL library agrees on where every rewritten link leads" {
  addresses = small_addresses()
  href = each("x?q#f", "/x?q#f", "https://www.example.edu/x?q#f", "?q#f")
  for page in addresses {
    for wanted in addresses {
      rewritten = aimed_at(href, page, wanted, hosts)
      expect url.resolve("https://www.example.edu{page}", rewritten) is some(reached)
        and reached == "https://www.example.edu{wanted}?q#f"
    }
  }
}

fn awkward_text(pieces: [u8]) -> Text {
  choices = [
    "/", "..", "a", ":", "?", "#", "%", "@", "*", "é", "http://", "www.example.edu", ".", "%2e",
    "%2F", ";", "//www.example.edu", ":443",
  ]
  pieces.map(piece => choices[piece % choices.size]).join("")
}

test "any link within the site can be aimed at any address, from any page" (
  pieces: List<u8>,
  from: List<u8>,
  to: List<u8>,
) {
  href = awkward_text(pieces)
  page = address.of_path(each("/c/d/e", "/" + awkward_text(from))) else return
  wanted = address.of_path("/" + awkward_text(to)) else return
  if target(href, "/a/b", hosts) is none { return }

  rewritten = aimed_at(href, page, wanted, hosts)
  expect Url.raw_parts(href) is some(was)
    and Url.raw_parts(rewritten) is some(now)
    and (was.scheme, was.host_and_port, was.query, was.fragment)
      == (now.scheme, now.host_and_port, now.query, now.fragment)
}
