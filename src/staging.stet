// Turns an editor's request into steps in a change set. A step is staged even if it has a conflict,
// since a later one may clear that, as when two pages swap addresses.
import ./address { Address, with_aliases }
import ./change_sets { ChangeId, ChangeSets }
import ./directory { Directory }
import ./plan { Step, Successor }
import ./proposal { Proposal }
import ./rejection { Rejection }
import ./staleness { is_stale }
import ./state { State }

pub type Pages = one(Address) | under(folder: Address)

pub spec fn Pages.include(self, page: Address) -> Bool {
  match self {
    :one(named) => named == page
    :under(folder) => page.starts_with(folder)
  }
}

pub type Instruction =
  | move(page: Address, to: Address, may_take_over: Bool)
  | move_folder(folder: Address, to: Address)
  | merge(page: Address, into: Address)
  | retire(pages: Pages, successor: Successor)

// Whether an editor who gave this instruction asked for this kind of step for this page. A takeover
// has to be asked for with that very page and address.
pub spec fn Instruction.asks_for(self, page: Address, step: Step) -> Bool {
  match (self, step) {
    (:move(named, named_to, said_takeover), :move(to, may_take_over)) =>
      named == page and named_to == to and (said_takeover or not may_take_over)
    (:move_folder(folder, _), :move(_, false)) => page.starts_with(folder)
    (:merge(named, _), :merge(_)) => named == page
    (:retire(pages, :gone), :retire(:gone))
      | (:retire(pages, :page(_)), :retire(:page(_)))
      | (:retire(pages, :undecided), :retire(:undecided)) => pages.include(page)
    else => false
  }
}

// Whether the instruction is for this very page, and not for a folder.
pub spec fn Instruction.gives_by_name(self, page: Address) -> Bool {
  self is :move(named, _, _) | :merge(named, _) | :retire(:one(named), _) and named == page
}

// Whether the successor that the instruction names can only be this page.
pub spec fn Instruction.chooses(self, successor: Address, state: State, id: ChangeId) -> Bool {
  self is :merge(_, name) | :retire(_, :page(name)) and can_only_mean(state, id, name, successor)
}

// The page is at that address now. Or no page is, and this is the only one that's staged to have
// it, by a move there that isn't stale.
pub spec fn can_only_mean(state: State, id: ChangeId, name: Address, page: Address) -> Bool {
  if state.directory.is_live(name) { return page == name }

  index_name = state.directory.index_name
  state.change_sets.step(id, page) is some(:move(to, _))
    and to == name
    and not is_stale(state, id, page)
    and every other: Address {
      if state.change_sets.step(id, other) is some(step) and step.claims(name, index_name) {
        other == page
      }
    }
}

// Each step that's new or staged again is in this change set, and the instruction asked for it.
pub spec fn stages_only(
  before: State,
  after: ChangeSets,
  id: ChangeId,
  instruction: Instruction,
) -> Bool {
  every any_id: ChangeId {
    every page: Address {
      if after.step(any_id, page) is some(step)
          and not after.has_step_of(before.change_sets, any_id, any_id, page) {
        any_id == id
          and instruction.asks_for(page, step)
          and if step.successor() is some(successor) { instruction.chooses(successor, before, id) }
      }
    }
  }
}

// Returns the steps that were staged.
pub fn stage(edit state: State, id: ChangeId, instruction: Instruction) -> List<(Address, Step)> {
  claim if succeeds { stages_only(old state, state.change_sets, id, instruction) }
  claim if succeeds {
    every any_id: ChangeId {
      every page: Address {
        if is_stale(old state, any_id, page) and not instruction.gives_by_name(page) {
          state.change_sets.has_step_of(old state.change_sets, any_id, any_id, page)
        }
      }
    }
  }

  steps = steps_for(Proposal(state, id), instruction)
  if steps.is_empty() { fail Rejection.no_match }
  for (page, step) in steps {
    if not state.directory.is_live(page) { fail Rejection.no_page }
    if step.destination() == some(page) or step.successor() == some(page) { fail Rejection.same }
    state.change_sets.stage(id, page, step)
  }

  steps
}

// A wildcard never overrides what an editor has already decided for a page, or a stale step.
fn steps_for(proposal: Proposal, instruction: Instruction) -> List<(Address, Step)> {
  claim if succeeds {
    every (page, step) in result { instruction.asks_for(page, step) }
  }

  claim if succeeds {
    every (_, step) in result {
      if step.successor() is some(successor) {
        instruction.chooses(successor, proposal.state, proposal.id)
      }
    }
  }

  claim if succeeds {
    every (page, _) in result {
      instruction.gives_by_name(page) or not is_stale(proposal.state, proposal.id, page)
    }
  }

  match instruction {
    :move(page, to, said_takeover) => [
      (page, :move(to, said_takeover and would_take_over(proposal.state.directory, page, to))),
    ]
    :move_folder(folder, to) => folder_moves(proposal, folder, to)
    :merge(page, into) => [(page, :merge(page_called(proposal, into)))]
    :retire(:one(page), named) => [(page, retirement(proposal, named))]
    :retire(:under(folder), named) =>
      folder_retirements(proposal, folder, retirement(proposal, named))
  }
}

// A step keeps TAKEOVER only if it needs it now, so that the word doesn't cover a page that gets a
// free address later.
fn would_take_over(directory: Directory, page: Address, to: Address) -> Bool {
  with_aliases(to, directory.index_name).any(address => directory.is_anothers(address, page))
}

// Skips each page that has a step.
fn folder_moves(proposal: Proposal, folder: Address, to: Address) -> List<(Address, Step)> {
  var steps = List<(Address, Step)>()
  for (page, _) in proposal.state.directory.pages_under(folder) {
    if proposal.plan.steps.has(page) { continue }
    destination = Address.of(to + page.trim_prefix(folder)) else fail Rejection.bad_address
    steps.push((page, :move(destination, false)))
  }

  steps
}

// Skips the successor, and each page that has a step, unless that's a retirement that has no answer
// yet and isn't stale.
fn folder_retirements(proposal: Proposal, folder: Address, step: Step) -> List<(Address, Step)> {
  var steps = List<(Address, Step)>()
  for (page, _) in proposal.state.directory.pages_under(folder) {
    is_undecided = proposal.plan.steps.get(page) is none | some(:retire(:undecided))
    if not is_undecided or step.successor() == some(page) { continue }
    if proposal.has_stale_step(page) { continue }
    steps.push((page, step))
  }

  steps
}

fn retirement(proposal: Proposal, named: Successor) -> Step {
  :retire(if named is :page(name) { :page(page_called(proposal, name)) } else { named })
}

// An editor may name a successor by the address that it has now, or the one that it's moving to,
// but not by an alias.
fn page_called(proposal: Proposal, name: Address) -> Address {
  claim if succeeds { can_only_mean(proposal.state, proposal.id, name, result) }

  if proposal.state.directory.is_live(name) { return name }
  if proposal.state.directory.is_any_pages_alias(name) { fail Rejection.no_page }

  moves = proposal.plan.moves_claiming(name)
  if not moves.any(((_, step)) => step.destination() == some(name)) { fail Rejection.no_page }
  if moves is [(page, _)] and not proposal.has_stale_step(page) { return page }

  fail Rejection.ambiguous(moves)
}
