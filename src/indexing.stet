// INDEX, which gives the site's pages their aliases unless something stands in the way.
part of directory

// Gives every page its aliases, for good.
pub fn Directory.set_index_name(edit self, name: IndexName) {
  claim if succeeds { @index_name == some(name) }
  claim if old @index_name is not none { @index_name == old @index_name }
  claim if succeeds and (old self).is_sound() { @is_sound() }
  claim @remembers(old self)
  claim every address: Address { @keeps_or_makes_alias(old self, address) }

  if @index_name == some(name) { return }
  if @index_name is not none { fail Rejection.other_index }

  addresses = @entries.all().keys()
  pages = addresses.filter(address => @is_live(address))
  all = find_clashes(self, pages, name)
  if not all.is_empty() { fail Rejection.alias_clash(all) }

  spec before = self
  prove every page: Address { pages.has(page) == (@entries.row(page) is some(:live(_))) }
  @index_name = name
  @add_all_aliases(pages)
  prove every address: Address { @keeps_or_makes_alias(before, address) }
  prove if before.is_sound() { @is_one_hop() }
  prove if before.is_sound() { @has_right_aliases() }
  @bring_in_all(addresses)
  @check_size()
}

fn Directory.add_all_aliases(edit self, pages: [Address]) {
  claim every address: Address {
    if every page in pages { not would_be_alias_of(address, page, @index_name) } {
      @entries.row(address) == (old @entries).row(address)
    } else {
      @entries.row(address) is some(:alias(page))
        and pages.has(page)
        and would_be_alias_of(address, page, @index_name)
    }
  }

  for page in pages { @add_aliases(page) }
}

// The addresses are in order, so /f/ brings in /f before /f/name can.
fn Directory.bring_in_all(edit self, addresses: [Address]) {
  claim if (old self).is_sound() { @is_sound() }
  claim every address: Address {
    (old @entries).row(address) is none or @entries.row(address) == (old @entries).row(address)
  }

  for address in addresses {
    if @entries.get(address) is some(entry) and entry.is_former() {
      @bring_in_aliases(address, entry)
    }
  }
}

// Whether an address that was known is as it was, or is now an alias of the page it redirected to.
pub spec fn Directory.keeps_or_makes_alias(self, earlier: Directory, address: Address) -> Bool {
  was = earlier.entries.row(address) else return true
  @entries.row(address) == some(was)
    or (was is :moved(page) | :replaced(page) and @is_recorded_alias_of(address, page))
}

// ## Clashes

// Each would-be alias is free or redirects to its page, and no other page would have it.
spec fn can_have_aliases(directory: Directory, pages: [Address], name: IndexName) -> Bool {
  every page in pages {
    every address: Address {
      if would_be_alias_of(address, page, name) {
        (directory.entries.row(address) is none or directory.redirects(address, page))
          and every rival in pages { rival == page or not would_be_alias_of(address, rival, name) }
      }
    }
  }
}

// The clashes that these pages would have under an index name, in order.
fn find_clashes(directory: Directory, pages: [Address], name: IndexName) -> List<Clash> {
  proved require every page in pages { directory.is_live(page) }
  claim if result.is_empty() { can_have_aliases(directory, pages, name) }

  wanted_by = would_be_owners(pages, name)
  var found = List<Clash>()
  for done, page in pages {
    invariant if found.is_empty() {
      every earlier in pages[..done] {
        every address: Address {
          if would_be_alias_of(address, earlier, name) {
            is_clear(directory, pages, earlier, address, name)
          }
        }
      }
    }

    spec had_none = found.is_empty()
    wanted = aliases(page, name)
    for at, address in wanted {
      invariant if found.is_empty() {
        had_none
          and every earlier in wanted[..at] { is_clear(directory, pages, page, earlier, name) }
      }

      is_clash = match directory.entries.get(address) {
        some(entry) => entry.redirect() != some(page)
        none => wanted_by[address].any(rival => is_elsewhere(rival, page, name))
      }

      if is_clash { found.push(Clash { page, address }) }
    }
  }

  found
}

// Whether a would-be alias needs no clash line.
spec fn is_clear(
  directory: Directory,
  pages: [Address],
  page: Address,
  address: Address,
  name: IndexName,
) -> Bool {
  if directory.entries.row(address) is not none { return directory.redirects(address, page) }
  every rival in pages {
    if would_be_alias_of(address, rival, name) {
      rival == page or would_be_alias_of(rival, page, name)
    }
  }
}

// For each address, the pages whose alias it would be.
fn would_be_owners(pages: [Address], name: IndexName) -> Map<Address, List<Address>> {
  claim every page in pages {
    every address: Address {
      if would_be_alias_of(address, page, name) {
        result.get(address) is some(all) and all.has(page)
      }
    }
  }

  var owners = Map<Address, List<Address>>()
  for page in pages {
    spec earlier = owners
    wanted = aliases(page, name)
    for at, address in wanted {
      invariant every other, all in earlier {
        owners.get(other) is some(now) and every owner in all { now.has(owner) }
      }

      invariant every done in wanted[..at] { owners.get(done) is some(all) and all.has(page) }

      owners.get_or_insert(address, []).push(page)
    }
  }

  owners
}

// Two folders' pages can want one address, as /f/ and /f/name/ do. Pages at /f/ and /f/name both
// want /f too, but that isn't listed, since they already clash with each other.
fn is_elsewhere(rival: Address, page: Address, name: IndexName) -> Bool {
  claim result == (rival != page and not would_be_alias_of(rival, page, name))

  rival != page and not aliases(page, name).has(rival)
}
