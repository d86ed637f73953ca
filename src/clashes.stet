// What stands in the way of giving the site's pages their aliases.
import ./address { Address, IndexName, aliases }
import ./directory { Directory }

// `address` would be an alias of `page`, but it isn't that page's to have.
pub data Clash { page: Address, address: Address }

// Why INDEX was rejected.
pub data Clashes { all: List<Clash> }

// The clashes that these pages would have under an index name, in order.
pub fn find(directory: Directory, pages: [Address], name: IndexName) -> List<Clash> {
  wanted_by = would_be_owners(pages, name)
  var found = List<Clash>()
  for page in pages {
    for address in aliases(page, name) {
      is_clash = match directory.entries.get(address) {
        some(entry) => entry.redirect() != some(page)
        none => wanted_by[address].any(rival => is_elsewhere(rival, page, name))
      }

      if is_clash { found.push(Clash { page, address }) }
    }
  }

  found
}

// For each address, the pages whose alias it would be.
fn would_be_owners(pages: [Address], name: IndexName) -> Map<Address, List<Address>> {
  var owners = Map<Address, List<Address>>()
  for page in pages {
    for address in aliases(page, name) { owners.get_or_insert(address, []).push(page) }
  }

  owners
}

// Two folders' pages can want one address, as /f/ and /f/name/ do. Pages at /f/ and /f/name both
// want /f too, but that isn't listed, since they already clash with each other.
fn is_elsewhere(rival: Address, page: Address, name: IndexName) -> Bool {
  rival != page and not aliases(page, name).has(rival)
}
