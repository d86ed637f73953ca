// Works out all that publishing a change set would do, and what's in the way.
import codec
import sha256
import ./address { Address }
import ./budget { Budget }
import ./change_sets { ChangeId }
import ./directory { Conflict, Directory }
import ./href { Host }
import ./links { Inbound, Link, Links, Referrer }
import ./plan { Plan, Step }
import ./proposal { Proposal }
import ./rejection { Rejection }
import ./relinking { Relink }
import ./reply
import ./staleness { is_stale }
import ./state { State }

// Each list of texts is lines for the editor.
pub type Review {
  pub readonly id: ChangeId,
  pub readonly plan: Plan,
  pub readonly relinks: List<Relink>,
  pub readonly effects: List<Text>,    // on pages, on links and on other sites' links
  pub readonly redirects: List<Text>,  // the redirect table's new and changed lines
  pub readonly problems: List<Text>,
  pub readonly questions: List<Text>,
  pub readonly size: Int,  // what counts toward the limit on a publication, in bytes
}

pub fn Review.new(state: State, id: ChangeId, hosts: [Host]) -> Review {
  claim if succeeds {
    state.change_sets.open.has(id) and result.id == id and state.has_plan(id, result.plan)
  }

  claim if succeeds { state.directory.has_room_for(result.plan) }
  claim if succeeds {
    result.is_ready() == is_settled(state, id, result.plan, hosts)
  }

  claim if succeeds {
    relinking.are_right(result.relinks, state.directory, state.links, result.plan, hosts)
  }

  claim if succeeds {
    every page, _ in result.plan.steps { warns_if_stale(result.problems, state, id, page) }
  }

  claim if succeeds { lists_link_edits(result.effects, result.relinks) }
  claim if succeeds { lists_steps(result.effects, state.directory, result.plan) }
  claim if succeeds {
    lists_redirects(result.redirects, state.directory, result.plan)
  }

  proposal = Proposal(state, id)
  plan = proposal.plan
  if not state.directory.has_room_for(plan) { fail Rejection.full }

  var budget = Budget()
  relinks = relinking.relinks(state.directory, state.links, plan, hosts, edit budget)
  count_retired_links(state.links, plan, edit budget)
  effects = page_lines(state.directory, plan)
    + link_lines(state.directory, plan, relinks, hosts)
    + referrer_lines(state, plan, edit budget)
  Review {
    id,
    redirects: redirect_lines(state.directory, plan, edit budget),
    problems: problems(proposal, plan.steps.keys()),
    questions: questions(state, plan, hosts),
    size: budget.spent,
    plan: proposal.into_plan(),
    relinks,
    effects,
  }
}

pub fn Review.is_ready(self) -> Bool {
  not @plan.steps.is_empty() and @problems.is_empty() and @questions.is_empty()
}

// A digest of all that the editor is shown, so an edit that doesn't alter the review doesn't alter
// it.
pub fn Review.code(self) -> Text {
  codec.hex(sha256.sha256("{@id}\n{@lines().join("\n")}")[..6])
}

pub fn Review.to_reply(self) -> Text {
  // Whoever is given a code has been shown all the effects.
  claim if @is_ready() {
    result == reply.listing(@effects + @redirects) + "OK ready; send PUBLISH {@code()}\n"
  }

  // No problem or question is left out.
  claim if not @plan.steps.is_empty() {
    result.bytes.starts_with(reply.listing(@effects + @redirects + @problems + @questions))
  }

  if @plan.steps.is_empty() { return reply.ok("nothing is staged") }
  if @is_ready() { return reply.ok("ready; send PUBLISH {@code()}", @lines()) }

  problem_count = @problems.size.with_noun("problem", "problems")
  question_count = @questions.size.with_noun("question", "questions")
  reply.ok("not ready: {problem_count} and {question_count}", @lines())
}

fn Review.lines(self) -> List<Text> { @effects + @redirects + @problems + @questions }

// These links get no lines, but publishing has to remove each one.
fn count_retired_links(links: Links, plan: Plan, edit budget: Budget) {
  for page, _ in plan.steps {
    if not plan.retires(page) { continue }
    for link in links.on_page(page) { budget.spend(page.size + link.href.size) }
  }
}

// ## What would happen

// Every link that changes has its line, and no line tells of an edit that wasn't worked out.
pub spec fn lists_link_edits(lines: [Text], relinks: [Relink]) -> Bool {
  (every relink in relinks {
    relink.href == some(relink.link.href) or any line in lines { tells_of(line, relink) }
  })
    and (every line in lines {
      if is_link_edit(line) {
        any relink in relinks { tells_of(line, relink) }
      }
    })
}

pub spec fn is_link_edit(line: Str) -> Bool {
  opaque
  line.starts_with("rewrite ") or line.starts_with("unlink ")
}

pub spec fn tells_of(line: Str, relink: Relink) -> Bool {
  opaque
  link = relink.link
  written = relink.href else return line == "unlink {link.page} {link.href}"
  written != link.href and line == "rewrite {link.page} {link.href} {written}"
}

// Each step has its line, and so has each takeover, with what's at that address now.
pub spec fn lists_steps(lines: [Text], directory: Directory, plan: Plan) -> Bool {
  every page, step in plan.steps {
    lines.has(reply.step_line(page, step))
      and if step is :move(_, true) { lists_takeovers(lines, directory, plan, page, step) }
  }
}

pub spec fn lists_takeovers(
  lines: [Text],
  directory: Directory,
  plan: Plan,
  page: Address,
  step: Step,
) -> Bool {
  every address: Address {
    if step.claims(address, plan.index_name)
        and directory.is_anothers(address, page)
        and directory.entries.row(address) is some(entry) {
      lines.has(reply.takeover_line(address, entry))
    }
  }
}

fn page_lines(directory: Directory, plan: Plan) -> List<Text> {
  claim lists_steps(result, directory, plan)
  claim every line in result { not is_link_edit(line) }

  var lines = List<Text>()
  for page, step in plan.steps {
    lines.push(reply.step_line(page, step))
    if step is :move(_, true) { lines.append(takeover_lines(directory, plan, page, step)) }
  }

  lines
}

fn takeover_lines(directory: Directory, plan: Plan, page: Address, step: Step) -> List<Text> {
  claim lists_takeovers(result, directory, plan, page, step)
  claim every line in result { not is_link_edit(line) }

  var lines = List<Text>()
  for address in step.claimed(plan.index_name) {
    entry = directory.entries.get(address) else continue

    // With aliases, a move may claim its page's own addresses along with another's, and those get
    // no line. Without them it claims only its destination, which was another's when the step was
    // staged, so that's always listed, as it was before INDEX was added. It can only have become
    // the page's own through a publication that made this step stale.
    if plan.index_name is none or directory.is_anothers(address, page) {
      lines.push(reply.takeover_line(address, entry))
    }
  }

  lines
}

fn link_lines(directory: Directory, plan: Plan, relinks: [Relink], hosts: [Host]) -> List<Text> {
  claim lists_link_edits(result, relinks)

  var lines = List<Text>()
  for relink in relinks { lines.append(lines_for_link(directory, plan, relink, hosts)) }

  lines
}

fn lines_for_link(directory: Directory, plan: Plan, relink: Relink, hosts: [Host]) -> List<Text> {
  claim relink.href == some(relink.link.href) or any line in result { tells_of(line, relink) }
  claim every line in result {
    if is_link_edit(line) { tells_of(line, relink) }
  }

  link = relink.link
  written = relink.href else return ["unlink {link.page} {link.href}"]
  var lines = List<Text>()
  if written != link.href { lines.push("rewrite {link.page} {link.href} {written}") }

  // The link leads to no known page now, and a move claims its address.
  if link.target(hosts) is some(target)
      and plan.arrivals.has(target)
      and not directory.entries.has(target) {
    lines.push("catch {link.page} {link.href} {target}")
  }

  lines
}

// The console can't rewrite other sites' links, so it lists those that would lose their page, and
// those that have none now and would start to reach an unrelated one.
fn referrer_lines(state: State, plan: Plan, edit budget: Budget) -> List<Text> {
  claim if succeeds {
    every line in result { not is_link_edit(line) }
  }

  lost = lost_addresses(state.directory, plan)
  revived = plan.arrivals.keys().filter(to => state.directory.entries.get(to) is some(:gone))
  var lines = List<Text>()
  for address in lost.union(Set.of(revived)).keys().sorted() {
    word = if lost.has(address) { "break" } else { "divert" }
    for referrer in state.links.referrers_of(address) {
      budget.spend(referrer.url.size + address.size)
      line = "{word} {referrer.url} {address}"
      prove not is_link_edit(line)
      lines.push(line)
    }
  }

  lines
}

// The addresses that will no longer lead to their page or its successor.
fn lost_addresses(directory: Directory, plan: Plan) -> Set<Address> {
  var lost = Set<Address>()
  for page, step in plan.steps {
    if plan.home_of(page) is none { lost.extend(directory.addresses_of(page)) }
    for address in step.claimed(plan.index_name) {
      holder = directory.page_at(address) else continue
      if plan.home_of(holder) != step.destination() { lost.add(address) }
    }
  }

  lost
}

// Each address whose entry would change has its new line, unless a move claims it.
pub spec fn lists_redirects(lines: [Text], directory: Directory, plan: Plan) -> Bool {
  every address: Address {
    if directory.leads_to(address) is some(page) and plan.steps.has(page) {
      foretells(lines, directory, plan, address)
    }
  }
}

pub spec fn foretells(lines: [Text], directory: Directory, plan: Plan, address: Address) -> Bool {
  entry = directory.entries.row(address) else return true
  after = entry.after(plan, address)
  plan.arrivals.has(address) or after is :alias(_) or lines.has(reply.entry_line(address, after))
}

fn redirect_lines(directory: Directory, plan: Plan, edit budget: Budget) -> List<Text> {
  claim if succeeds { lists_redirects(result, directory, plan) }

  var lines = List<Text>()
  for page, _ in plan.steps {
    invariant every address: Address {
      if directory.leads_to(address) is some(done)
          and plan.steps.has(done)
          and not _rest.has(done) {
        foretells(lines, directory, plan, address)
      }
    }

    spec earlier = lines
    addresses = directory.addresses_of(page)
    for at, address in addresses {
      invariant every line in earlier { lines.has(line) }
      invariant every done in addresses[..at] { foretells(lines, directory, plan, done) }

      if plan.arrivals.has(address) { continue }
      entry = directory.entries.get(address) else panic("no address is ever forgotten")
      after = entry.after(plan, address)

      // Another publication may have moved the page since this step was staged, as from /x to /x/,
      // and left an alias at its address. The step is then `not_live`, and an alias gets no line.
      if after is :alias(_) { continue }
      line = reply.entry_line(address, after)
      budget.spend(line.size + page.size)
      lines.push(line)
    }
  }

  lines
}

// ## What's in the way

// What it means for a change set to be ready.
pub spec fn is_settled(state: State, id: ChangeId, plan: Plan, hosts: [Host]) -> Bool {
  not plan.steps.is_empty() and every page, step in plan.steps {
    not has_problem(state, id, plan, page)
      and not (step is :retire(:undecided) and has_visitors(state, plan, page, hosts))
  }
}

pub spec fn has_problem(state: State, id: ChangeId, plan: Plan, page: Address) -> Bool {
  step = plan.steps.get(page) else return false
  not state.directory.allows(plan, page, step) or is_stale(state, id, page)
}

// Whether a former address, another site, or a link that outlasts the plan leads to a page.
pub spec fn has_visitors(state: State, plan: Plan, page: Address, hosts: [Host]) -> Bool {
  (any address: Address { state.directory.redirects(address, page) })
    or (any referrer: Referrer {
      state.links.has_referrer(referrer) and referrer.reaches(page, state.directory)
    })
    or (any link: Link {
      state.links.has(link)
        and link.reaches(page, state.directory, hosts)
        and plan.steps.get(link.page) is not some(:retire(_))
    })
}

// A stale step has its `stale` line, whatever else is wrong with it, unless its page has left.
pub spec fn warns_if_stale(lines: [Text], state: State, id: ChangeId, page: Address) -> Bool {
  if state.directory.is_live(page) and is_stale(state, id, page) {
    any altered: Address { lines.has(stale_line(page, altered)) }
  }
}

// The problems with these pages' steps.
pub fn problems(proposal: Proposal, pages: [Address]) -> List<Text> {
  claim result.is_empty() == every page in pages {
    not has_problem(proposal.state, proposal.id, proposal.plan, page)
  }

  claim every page in pages { warns_if_stale(result, proposal.state, proposal.id, page) }

  var lines = List<Text>()
  for page in pages { lines.append(problems_with(proposal, page)) }

  lines
}

// `stale` comes first, since the advice for another problem may be about the wrong page.
fn problems_with(proposal: Proposal, page: Address) -> List<Text> {
  claim result.is_empty() == not has_problem(proposal.state, proposal.id, proposal.plan, page)
  claim warns_if_stale(result, proposal.state, proposal.id, page)

  directory = proposal.state.directory
  var lines = List<Text>()
  if directory.is_live(page) and proposal.stale_address(page) is some(altered) {
    lines.push(stale_line(page, altered))
  }

  if directory.conflict(proposal.plan, page, proposal.plan.steps[page]) is some(conflict) {
    lines.push("problem {page} {explain(conflict)}")
  }

  lines
}

pub fn stale_line(page: Address, altered: Address) -> Text {
  "problem {page} stale another change set has altered {altered}; stage this again or UNDO it"
}

fn explain(conflict: Conflict) -> Text {
  match conflict {
    :not_live => "not_live it's no longer a page; UNDO this step"
    :occupied(to) => "occupied {to} is a page that stays; MERGE into it, or move or retire it"
    :contested(to, rival) => "contested {rival} is moving to {to} too"
    :contested_alias(address, rival) => "contested {address} is claimed by the move of {rival} too"
    :takeover(to) => "takeover {to} is or was another page's address; MOVE with TAKEOVER to take it"
    :no_successor(successor) => "no_successor {successor} is no longer a page"
    :successor_leaves(successor) => "successor_leaves {successor} is being merged or retired too"
  }
}

// Asks about each retired page that has no successor yet, if anything still leads visitors to it.
fn questions(state: State, plan: Plan, hosts: [Host]) -> List<Text> {
  claim result.is_empty() == every page, step in plan.steps {
    not (step is :retire(:undecided) and has_visitors(state, plan, page, hosts))
  }

  var lines = List<Text>()
  for page, step in plan.steps {
    if step is :retire(:undecided) and question(state, plan, page, hosts) is some(line) {
      lines.push(line)
    }
  }

  lines
}

fn question(state: State, plan: Plan, page: Address, hosts: [Host]) -> Text? {
  claim (result is not none) == has_visitors(state, plan, page, hosts)

  Inbound { links, referrers, former_addresses } = state.links.inbound(page, state.directory, hosts)
  link_count = links.count(link => not plan.retires(link.page))
  if link_count == 0 and referrers.is_empty() and former_addresses.is_empty() { return none }

  counts = [
    link_count.with_noun("link", "links"),
    referrers.size.with_noun("referrer", "referrers"),
    former_addresses.size.with_noun("former address", "former addresses"),
  ]
  "ask {page} has {counts.join(", ")}; send RETIRE {page} with a successor or GONE"
}
