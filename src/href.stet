// What a link's href leads to, and how to make it lead somewhere else.
import ./address { Address }

const max_href_size = 2_000

// The names by which an absolute link reaches this site, such as www.example.edu.
pub type Host = Text where is_host(it), "has to be a host, such as www.example.edu"

fn is_host(text: Str) -> Bool {
  (name, _) = server_of(text) else return false
  not name.is_empty() and name.bytes.all(c => c.is_letter() or c.is_digit() or c is '-' | '.')
}

// A host's name without its final dot, and its port unless that's one of the usual two.
fn server_of(host_and_port: Str) -> (Str, Int?)? {
  (name, port) = try Url.split_host_port(host_and_port)
  (name.trim_suffix("."), if port is some(80 | 443) { none } else { port })
}

fn is_same_server(host: Str, other: Str) -> Bool {
  server_of(host) is some((name, port))
    and server_of(other) is some((other_name, other_port))
    and name.equals_no_case_ascii(other_name)
    and port == other_port
}

// Whether an editor may record this href on that page. A relative one has to lead to an address, or
// it couldn't be kept pointing there when its page moves.
pub fn is_acceptable(href: Str, page: Address) -> Bool {
  parts = Url.raw_parts(href) else return false
  is_relative = parts.scheme is none and parts.host is none
  href.size <= max_href_size and (not is_relative or path_of(href, page) is not none)
}

pub fn is_web_url(text: Str) -> Bool {
  parts = Url.raw_parts(text) else return false
  text.size <= max_href_size and parts.host is not none and is_web(parts)
}

// The address that an href on `page` leads to, or none if it leaves the site.
pub fn target(href: Str, page: Address, hosts: [Host]) -> Address? {
  claim result is none or result == path_of(href, page)

  parts = try Url.raw_parts(href)
  if parts.host is not none and not hosts.any(own => is_same_server(own, parts.host_and_port)) {
    return none
  }

  path_of(href, page)
}

// The address that an href on `page` asks for, whichever host it asks.
pub fn path_of(href: Str, page: Address) -> Address? {
  parts = try Url.raw_parts(href)
  if not is_web(parts) { return none }
  if parts.path.starts_with("/") { return address.of_path(parts.path) }
  if parts.host is not none { return address.of_path("/") }
  if parts.path.is_empty() { return page }
  address.of_path("{page.cut_last('/').0}/{parts.path}")
}

fn is_web(parts: UrlParts) -> Bool {
  scheme = parts.scheme else return true
  scheme.equals_no_case_ascii("http") or scheme.equals_no_case_ascii("https")
}

// Returns an href that leads from `page` to `wanted`, which is `href` itself if that does already.
// A new one has the old one's style (absolute, from the root or relative), query and fragment.
pub fn aimed_at(href: Str, page: Address, wanted: Address, hosts: [Host]) -> Text {
  claim target(result, page, hosts) == some(wanted)
  claim if target(href, page, hosts) == some(wanted) { result == href }

  if target(href, page, hosts) == some(wanted) { return href }

  rewritten = with_path_to(href, page, wanted)
  if target(rewritten, page, hosts) != some(wanted) { panic("a rewritten link misses its target") }
  rewritten
}

fn with_path_to(href: Str, page: Address, wanted: Address) -> Text {
  parts = Url.raw_parts(href) else panic("only a link within the site is rewritten")
  before_query = href.cut('#').0.cut('?').0
  origin = before_query.trim_suffix(parts.path)
  is_from_root = parts.host is not none or parts.path.starts_with("/")
  path: Text = if is_from_root { wanted } else { relative_path(page, wanted) }
  "{origin}{path}{href.trim_prefix(before_query)}"
}

// The shortest relative path from a page to an address.
fn relative_path(page: Address, wanted: Address) -> Text {
  var shared_size = 0
  for at in 0..min(page.size, wanted.size) {
    if page[at] != wanted[at] { break }
    if page[at] == '/' { shared_size = at + 1 }
  }

  path = "../".repeat(page[shared_size..].count("/")) + wanted[shared_size..]

  // An empty path would mean the page itself, and "a:b" would be read as a scheme.
  if path.is_empty() or path.cut('/').0.has(':') { "./{path}" } else { path }
}
