// What a reorganization does to each page. Its steps all happen at once, so every page in them is
// named by the address that it has beforehand.
import ./address { Address, IndexName, with_aliases, would_be_alias_of }

pub type Successor = undecided | gone | page(Address)

pub type Step =
  | move(to: Address, may_take_over: Bool)
  | merge(into: Address)  // The page's links go with its content into the other page.
  | retire(Successor)     // The page's links go away with it.

pub fn Step.destination(self) -> Address? {
  if self is :move(to, _) { to } else { none }
}

// The other page that this page's visitors are sent to.
pub fn Step.successor(self) -> Address? {
  if self is :merge(page) | :retire(:page(page)) { page } else { none }
}

// A move claims its destination, and the aliases that its page will have there.
pub spec fn Step.claims(self, address: Address, index_name: IndexName?) -> Bool {
  self is :move(to, _) and (address == to or would_be_alias_of(address, to, index_name))
}

// The destination comes first.
pub fn Step.claimed(self, index_name: IndexName?) -> List<Address> {
  claim every address: Address { result.has(address) == @claims(address, index_name) }

  if self is :move(to, _) { with_aliases(to, index_name) } else { [] }
}

// Whether an editor used this address in giving a page this step, or the step claims it.
pub spec fn Step.names(self, page: Address, address: Address, index_name: IndexName?) -> Bool {
  address == page
    or @claims(address, index_name)
    or (self is :merge(other) | :retire(:page(other)) and other == address)
}

pub type Plan {
  pub readonly steps: Map<Address, Step>,
  pub readonly index_name: IndexName?,
  pub readonly arrivals: Map<Address, Address>,  // for each claimed address, a page that claims it
}
  claim every address, page in @arrivals {
    @steps.get(page) is some(step) and step.claims(address, @index_name)
  }
  claim every _, step in @steps {
    every address: Address {
      if step.claims(address, @index_name) { @arrivals.has(address) }
    }
  }

pub fn Plan.new(take steps: Map<Address, Step>, index_name: IndexName?) -> Plan {
  claim identical(result.steps, steps) and result.index_name == index_name

  var arrivals = Map<Address, Address>()
  for page, step in steps {
    for address in step.claimed(index_name) {
      if not arrivals.has(address) { arrivals[address] = page }
    }
  }

  Plan { steps, index_name, arrivals }
}

// The moves that claim an address, with their pages, in the plan's order.
pub fn Plan.moves_claiming(self, address: Address) -> List<(Address, Step)> {
  claim every (page, step) in result { @steps.get(page) == some(step) }
  claim every page, step in @steps {
    result.has((page, step)) == step.claims(address, @index_name)
  }

  var moves = List<(Address, Step)>()
  for page, step in @steps {
    if step.claimed(@index_name).has(address) { moves.push((page, step)) }
  }

  moves
}

// Where a page's visitors belong afterwards, in the spec's words: at the same page or at its chosen
// successor, wherever that is by then. It's none if the page is gone.
pub spec fn Plan.promised(self, page: Address) -> Address? {
  match @steps.get(page) {
    none => page
    some(:move(to, _)) => to
    some(:merge(successor) | :retire(:page(successor))) => if @steps.get(successor)
        is some(:move(to, _)) {
      to
    } else {
      successor
    }
    some(:retire(:gone | :undecided)) => none
  }
}

// Whether an editor has said that a move may take this address over.
pub spec fn Plan.allows_takeover_of(self, address: Address) -> Bool {
  any _, step in @steps { step is :move(_, true) and step.claims(address, @index_name) }
}

pub fn Plan.home_of(self, page: Address) -> Address? {
  claim result == @promised(page)

  step = @steps.get(page) else return page
  if step is :move(to, _) { return to }
  successor = try step.successor()
  @steps.get(successor)?.destination() else successor
}

// Whether a page is still a page afterwards, at its own address or another.
pub fn Plan.keeps(self, page: Address) -> Bool { @steps.get(page) is none | some(:move(_, _)) }

pub fn Plan.retires(self, page: Address) -> Bool { @steps.get(page) is some(:retire(_)) }
