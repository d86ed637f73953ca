// PUT and FORMER, which record the addresses that the site already has.
part of directory

// Adds a page, or changes its title.
pub fn Directory.put_page(edit self, address: Address, title: Title) {
  // A new page never takes a former address.
  claim if succeeds { (old @entries).row(address) is none | some(:live(_)) }
  claim if succeeds and (old self).is_sound() { @is_sound() }

  // Apart from the page, it only adds aliases of it, at addresses that were free.
  claim every other: Address {
    other == address
      or @entries.row(other) == (old @entries).row(other)
      or ((old @entries).row(other) is none and would_be_alias_of(other, address, @index_name))
  }

  if not @is_live(address) {
    if @entries.has(address) or aliases(address, @index_name).any(alias => @entries.has(alias)) {
      fail Rejection.taken
    }

    @add_aliases(address)
  }

  @entries.put(address, :live(title))
  @check_size()
}

// Records an address from a reorganization that was made without the console. `successor` may
// itself be a former address, and is none if the page is gone.
pub fn Directory.add_former(edit self, address: Address, successor: Address?) {
  claim if succeeds { (old @entries).row(address) is none }
  claim if succeeds and (old self).is_sound() { @is_sound() }
  claim every other: Address {
    @entries.row(other) == (old @entries).row(other)
      or ((old @entries).row(other) is none
        and (other == address or would_be_alias_of(other, address, @index_name)))
  }

  if @entries.has(address) { fail Rejection.taken }

  // A site that's full already says so before it says that the successor is unknown. The check at
  // the end is for the addresses that this one brings in.
  if @entries.size() >= max_addresses { fail Rejection.full }
  if successor is some(unknown) and not @entries.has(unknown) { fail Rejection.no_page }
  page = if successor is some(known) { @page_at(known) } else { none }
  entry: Entry = if page is some(live) { :replaced(live) } else { :gone }
  @entries.put(address, entry)
  @bring_in_aliases(address, entry)
  @check_size()
}

fn Directory.add_aliases(edit self, page: Address) {
  claim every address: Address {
    @entries.row(address)
      == if would_be_alias_of(address, page, @index_name) {
        some(:alias(page))
      } else {
        (old @entries).row(address)
      }
  }

  for alias in aliases(page, @index_name) { @entries.put(alias, :alias(page)) }
}

// The page that was once at a former address had aliases too. Those that are unknown share its
// fate.
fn Directory.bring_in_aliases(edit self, former: Address, entry: Entry) {
  claim every address: Address {
    @entries.row(address)
      == if (old @entries).row(address) is none
          and would_be_alias_of(address, former, @index_name) {
            some(entry)
          } else {
            (old @entries).row(address)
          }
  }

  for address in aliases(former, @index_name) {
    if not @entries.has(address) { @entries.put(address, entry) }
  }
}

fn Directory.check_size(self) {
  if @entries.size() > max_addresses { fail Rejection.full }
}
