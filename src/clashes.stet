// What stands in the way of giving the site's pages their aliases.
import ./address { Address, IndexName, aliases }
import ./directory { Directory }

// `address` would be an alias of `page`, but it isn't that page's to have.
pub data Clash { page: Address, address: Address }

// Why INDEX was rejected.
pub data Clashes { all: List<Clash> }

// The clashes that these pages would have under an index name, in order.
pub fn find(directory: Directory, pages: [Address], name: IndexName) -> List<Clash> {
  wanted = pages.flat_map(page => aliases(page, name).map(address => Clash { page, address }))
  var wanted_by = Map<Address, List<Address>>()
  for each in wanted { wanted_by.get_or_insert(each.address, []).push(each.page) }

  wanted.filter(each => match directory.entries.get(each.address) {
    some(entry) => entry.redirect() != some(each.page)
    none => wanted_by[each.address].any(rival => is_elsewhere(rival, each.page, name))
  })
}

// Two folders' pages can want one address, as /f/ and /f/name/ do. Pages at /f/ and /f/name both
// want /f too, but that isn't listed, since they already clash with each other.
fn is_elsewhere(rival: Address, page: Address, name: IndexName) -> Bool {
  rival != page and not aliases(page, name).has(rival)
}
