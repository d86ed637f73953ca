// Addresses on the site. Each has one spelling, so that two can be compared as text.
import url

pub const max_address_size = 1_000

// The path of a URL, such as /physics/staff.html. One that ends in a slash is also a folder.
pub type Address = Text where is_address(it)

fn is_address(text: Str) -> Bool {
  text.starts_with("/") and text.size <= max_address_size and text.bytes.all(c => c is '!'..='~')
}

// `*` is left out, so that an address is never mistaken for the console's wildcard.
const unescaped = ascii_set_where(c => c.is_letter() or c.is_digit() or "-._~!$&'()+,;=:@".has(c))

// Reads an address as an editor types it.
pub fn parse(text: Str) -> Address? {
  if text.starts_with("//") or text.bytes.any(c => c is '?' | '#' | '\\' | '*') { return none }
  of_path(text)
}

// Returns the address that a web server looks up for this path. It resolves `.` and `..`, merges
// repeated slashes, and escapes exactly the bytes that need it.
pub fn of_path(path: Str) -> Address? {
  if not path.starts_with("/") { return none }

  var spelling: Text = "/"
  for index, segment in url.remove_dot_segments(path).split('/').list() {
    if index > 0 and not spelling.ends_with("/") { spelling.push('/') }

    // A percent sign that begins no escape, as in 50%-off, stands for itself.
    spelling.add(segment.bytes.percent_decode_lenient().percent_encode(unescaped))
  }

  Address.of(spelling)
}

pub fn is_folder(address: Str) -> Bool { address.ends_with("/") }

// The file that a web server gives for a folder, such as index.html, spelled as in an address.
pub type IndexName = Text where not it.is_empty() and not it.has('/')

pub fn parse_index_name(text: Str) -> IndexName? {
  if text.has('/') { return none }
  IndexName.of((try parse("/{text}")).trim_prefix("/"))
}

// For /f/ or /f/name, the other two of /f, /f/ and /f/name, in order. The root has no /f, and
// /f/name is left out if it's too long to be an address.
pub fn aliases(page: Address, index_name: IndexName?) -> List<Address> {
  claim every address: Address {
    result.has(address) == would_be_alias_of(address, page, index_name)
  }

  name = index_name else return []
  folder = page.strip_suffix("/") else page.strip_suffix("/{name}") else return []
  forms: List<Text> = [folder, "{folder}/", "{folder}/{name}"]
  forms.filter_map(form => Address.of(form)).filter(form => form != page)
}

// All the addresses that a page would have there, beginning with that one.
pub fn with_aliases(page: Address, index_name: IndexName?) -> List<Address> {
  [page] + aliases(page, index_name)
}

// A page at /f/ or /f/name has all of /f, /f/ and /f/name. Its aliases are those it isn't at.
// This goes by spelling alone, whatever the directory has recorded.
pub spec fn would_be_alias_of(address: Address, page: Address, index_name: IndexName?) -> Bool {
  index_name is some(name) and address != page and names_same_folder(address, page, name)
}

// Whether the page is at /f/ or /f/name, and the address is /f, /f/ or /f/name.
pub spec fn names_same_folder(address: Address, page: Address, name: IndexName) -> Bool {
  opaque
  ending = if page.ends_with("/") { "/".bytes } else { "/".bytes + name.bytes }
  if not page.bytes.ends_with(ending) { return false }
  folder = page.bytes[..page.size - ending.size]
  address.bytes == folder
    or address.bytes == folder + "/".bytes
    or address.bytes == folder + "/".bytes + name.bytes
}
