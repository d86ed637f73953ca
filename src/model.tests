// Plays random reorganizations against a model that's written from the spec, and shares no code
// with the console. The model follows pages by identity. Like a content system, it edits its links
// only as PUBLISH says to, and like a browser, it then follows them.
import random
import url
import ./budget { bytes_per_item }
import ./console { console_after, lines_of, publish_line, TestConsole }

const addresses: List<Text> = [
  "/", "/a", "/a/", "/a/b", "/a/b/", "/a/b/c", "/b", "/b/", "/b/a", "/b/c", "/c", "/c/", "/c/a",
  "/c/b/",
]

const folders: List<Text> = ["/", "/a/", "/a/b/", "/b/", "/c/"]

const hrefs: List<Text> = [
  "a", "b#top", "c?q=1", "./", "../", "../a", "../b/", "b/c", "#top", "/a", "/b/c", "/c/",
  "https://example.edu/a/", "//example.edu", "https://other.edu/a",
]

const edit_words = [
  "move", "merge", "retire", "takeover", "rewrite", "unlink", "catch", "break", "divert",
]

// Short names make the most of the few addresses, and let two folders' pages want one alias.
const index_names: List<Text> = ["a", "b", "c", "index.html"]

const other_sites: List<Text> = ["https://news.org/story", "http://blog.org/"]

type Page = distinct Int
type Fate = move(to: Text, is_agreed: Bool) | merge(Page) | replace(Page) | gone | undecided

type Model {
  homes: Map<Page, Text> = Map(),
  visits: Map<Text, Page?> = Map(),    // where each known address should take a visitor
  residents: Map<Text, Page> = Map(),  // the last page to live at each address
  links: Set<(Page, Text)> = Set(),
  referrers: Set<(Text, Text)> = Set(),  // another site's page, and the address that it links to
  index_name: Text? = none,
}

fn pick<T: Copy + Owned>(edit rng: random.Rng, choices: [T]) -> T {
  choices[rng.below(choices.size)]
}

// The path that a browser asks this site for.
fn follow(home: Str, href: Str) -> Text? {
  absolute = url.resolve("https://example.edu{home}", href) else panic("a bad href")
  path = (try absolute.strip_prefix("https://example.edu")).cut('#').0.cut('?').0
  if path.is_empty() { "/" } else { path }
}

fn Model.reached(self, page: Page, href: Str) -> Page? {
  try @visits.get(try follow(@homes[page], href))
}

// The folder that a web server gives this page for, without its last slash.
fn Model.folder_of(self, home: Str) -> Text? {
  (folder, file) = home.cut_last('/')
  if @index_name is some(name) and (file == some("") or file == some(name)) { folder } else { none }
}

// Everywhere that a web server gives the page that's recorded at `home`, beginning there.
fn Model.spots(self, home: Str) -> List<Text> {
  var spots: List<Text> = [home]
  if @folder_of(home) is some(folder) and @index_name is some(name) {
    if not folder.is_empty() { spots.push(folder) }
    spots.push_unique("{folder}/")
    spots.push_unique("{folder}/{name}")
  }

  spots
}

fn Model.living_at(self, address: Str) -> Page? {
  for page, home in @homes {
    if @spots(home).has(address) { return page }
  }

  none
}

fn Model.settle(edit self, page: Page) {
  for spot in @spots(@homes[page]) {
    @visits[spot] = some(page)
    @residents[spot] = page
  }
}

// Whether an address is or was in use, other than as this page's own.
fn Model.is_anothers(self, address: Str, page: Page) -> Bool {
  @visits.has(address) and @residents.get(address) != some(page)
}

fn Model.takes_over(self, to: Str, page: Page) -> Bool {
  @spots(to).any(spot => @is_anothers(spot, page))
}

// ## Taking inventory

fn Model.grow(edit self, edit console: TestConsole, edit rng: random.Rng) {
  @add_page(edit console, pick(edit rng, addresses))
  if rng.below(5) == 0 { @add_former(edit console, edit rng) }
  if rng.below(3) == 0 { @set_referrers(edit console, edit rng) }
  if not @homes.is_empty() { @set_links(edit console, edit rng) }
}

fn Model.add_page(edit self, edit console: TestConsole, address: Str) {
  if @spots(address).any(spot => @visits.has(spot)) {
    if not @homes.values().has(address) { expect console.rejection("PUT {address} New") == "taken" }
    return
  }

  page = Page(@visits.size)
  console.run("PUT {address} {page}")
  @homes[page] = address
  @settle(page)
}

fn Model.add_former(edit self, edit console: TestConsole, edit rng: random.Rng) {
  address = pick(edit rng, addresses)
  successor = pick(edit rng, @visits.keys() + ["GONE"])
  line = "FORMER {address} {successor}"
  if @visits.has(address) {
    expect console.rejection(line) == "taken"
  } else {
    console.run(line)
    @visits[address] = if successor == "GONE" { none } else { @visits[successor] }
    @bring_in(address)
  }
}

fn Model.bring_in(edit self, former: Str) {
  for spot in @spots(former).filter(spot => not @visits.has(spot)) {
    @visits[spot] = @visits[former]
    if @residents.get(former) is some(page) { @residents[spot] = page }
  }
}

// Returns whether the console took the name.
fn Model.try_index(edit self, edit console: TestConsole, name: Str) -> Bool {
  var next = Model { ..self, index_name: name }
  var clashes = List<Text>()
  for home in @homes.values().sorted() {
    for alias in next.spots(home)[1..] {
      is_clash = if @visits.has(alias) {
        @visits[alias] != @living_at(home) or @living_at(alias) is not none
      } else {
        @homes.any(
          (_, other) => next.spots(other).has(alias)
            and next.folder_of(other) != next.folder_of(home)
        )
      }

      if is_clash { clashes.push("clash {home} {alias}\n") }
    }
  }

  response = console.send("INDEX {name}")
  if not clashes.is_empty() {
    expect response.starts_with("{clashes.join("")}ERR clash ")
    return false
  }

  expect response == "OK saved {name}"
  for page, _ in @homes { next.settle(page) }

  formers = @visits.keys().filter(address => next.living_at(address) is none)
  for former in formers.sorted_by(address => address.size) { next.bring_in(former) }

  next.expect_same(edit console, console.send("REDIRECTS"))
  self = next
  true
}

fn Model.set_referrers(edit self, edit console: TestConsole, edit rng: random.Rng) {
  address = pick(edit rng, @visits.keys())
  urls = List.filled_by(rng.below(3), _ => pick(edit rng, other_sites))
  console.run("REFERRERS {address} {urls.join(" ")}")
  @referrers.retain(referrer => referrer.1 != address)
  for site in urls { @referrers.add((site, address)) }
}

fn Model.set_links(edit self, edit console: TestConsole, edit rng: random.Rng) {
  linker = pick(edit rng, @homes.keys())
  written = List.filled_by(3, _ => pick(edit rng, hrefs))
  console.run("LINKS {@homes[linker]} {written.join(" ")}")
  @links.retain(link => link.0 != linker)
  for href in written { @links.add((linker, href)) }
}

// ## Staging

// What an editor meant by a step, the addresses that they used to say it, and what has happened
// since.
data Intent {
  page: Page,
  fate: Fate,
  named: List<Text>,
  changed_hands: Set<Text> = Set(),
  has_inherited: Bool = false,
}

// A change set's steps, each under the address that its page had when it was staged.
type Draft { number: Int, intents: Map<Text, Intent> = Map(), approved_review: Text? = none }

fn Draft.fates(self) -> Map<Page, Fate> {
  Map.of(@intents.values(), intent => (intent.page, intent.fate))
}

fn Model.intend(self, edit draft: Draft, page: Page, fate: Fate) {
  var named: List<Text> = [@homes[page]]
  if fate is :move(to, _) { named.push(to) }
  if fate is :merge(other) | :replace(other) { named.push(@homes[other]) }
  draft.intents[@homes[page]] = Intent { page, fate, named }
}

// Notes that another change set was published, with these fates.
fn Draft.outdate(edit self, earlier: Model, later: Model, fates: Map<Page, Fate>) {
  homes = fates.keys()
    .flat_map(page => [earlier.homes[page], later.homes.get(page) else earlier.homes[page]])
  for address in @intents.keys() {
    edit intent = @intents[address]
    for home in homes { intent.changed_hands.extend(earlier.spots(home)) }

    if intent.retires_an_heir(fates) { intent.has_inherited = true }
  }
}

// Whether this would retire a page that takes in another under those fates.
fn Intent.retires_an_heir(self, fates: Map<Page, Fate>) -> Bool {
  @fate is :replace(_) | :gone | :undecided
    and fates.any((other, _) => other != @page and heir(fates, other) == some(@page))
}

fn Draft.stale_steps(self, model: Model) -> List<Text> {
  @intents.keys().filter(address => @intents[address].altered(model) is not none)
}

// The address that makes this stale, which is its own page's if that was altered.
fn Intent.altered(self, model: Model) -> Text? {
  if @has_inherited { return @named[0] }
  claimed: List<Text> = if @fate is :move(to, _) { model.spots(to) } else { [] }
  (@named + claimed).first_where(name => @changed_hands.has(name))
}

fn Model.stage(self, edit draft: Draft, edit console: TestConsole, edit rng: random.Rng) {
  match rng.below(12) {
    0 | 1 => @move_folder(edit draft, edit console, edit rng)
    2 => @retire_folder(edit draft, edit console, edit rng)
    3 => draft.undo(
      self,
      edit console,
      pick(edit rng, draft.intents.keys() + ["/a/*", "/b/*", "/c"]),
    )
    else => @stage_page(edit draft, edit console, edit rng)
  }
}

fn Model.stage_page(self, edit draft: Draft, edit console: TestConsole, edit rng: random.Rng) {
  (page, other) = (pick(edit rng, @homes.keys()), pick(edit rng, @homes.keys()))
  (home, to) = (@homes[page], pick(edit rng, addresses))
  (fate, line): (Fate, Text) = match rng.below(9) {
    0 if other != page => (:merge(other), "MERGE {home} {@name_for(draft, other)}")
    1 if other != page => (:replace(other), "RETIRE {home} {@homes[other]}")
    2 => (:gone, "RETIRE {home} GONE")
    3 | 4 if to != home => (:move(to, false), "MOVE {home} {to}")
    5..=7 if to != home => (:move(to, @takes_over(to, page)), "MOVE {home} {to} TAKEOVER")
    else => (:undecided, "RETIRE {home}")
  }

  console.run(line)
  @intend(edit draft, page, fate)
}

// The address that a page is moving to, if that can only mean this page, or else the one it has.
fn Model.name_for(self, draft: Draft, page: Page) -> Text {
  if draft.intents.get(@homes[page])?.fate is some(:move(to, _))
      and @living_at(to) is none
      and not draft.is_ambiguous(self, to) {
    return to
  }

  @homes[page]
}

// The steps that would give a page this address, even as an alias, in order.
fn Draft.claimants(self, model: Model, address: Str) -> List<Text> {
  @matching("/*")
    .filter(from => @intents[from].fate is :move(to, _) and model.spots(to).has(address))
}

fn Draft.is_ambiguous(self, model: Model, destination: Str) -> Bool {
  [only] = @claimants(model, destination) else return true
  @stale_steps(model).has(only)
}

// Names a successor by any move's destination, whatever has become of it. Returns how it went.
fn Model.name_by_destination(
  self,
  edit draft: Draft,
  edit console: TestConsole,
  edit rng: random.Rng,
) -> Text {
  moves = draft.intents.values().filter(intent => intent.fate is :move(_, _))
  if moves.is_empty() { return "no destination" }
  (mover, page) = (pick(edit rng, moves), pick(edit rng, @homes.keys()))
  (name, is_merge) = (mover.named[1], rng.below(2) == 0)
  response = console.send("{if is_merge { "MERGE" } else { "RETIRE" }} {@homes[page]} {name}")
  if @living_at(name) is none and draft.is_ambiguous(self, name) {
    claimants = draft.claimants(self, name)
    expect response.starts_with("{draft.step_lines(claimants)}ERR ambiguous ")
    return if claimants.size == 1 { "stale destination" } else { "contested destination" }
  }

  successor = @living_at(name) else mover.page
  if @is_alias(name) or successor == page {
    expect response.starts_with(if @is_alias(name) { "ERR no_page " } else { "ERR same " })
    return "unfit destination"
  }

  expect_steps(response, "staged", 1)
  @intend(edit draft, page, if is_merge { :merge(successor) } else { :replace(successor) })
  "named by destination"
}

fn Model.pages_under(self, folder: Str) -> List<Page> {
  @homes.keys().filter(page => @homes[page].starts_with(folder))
}

fn Model.move_folder(self, edit draft: Draft, edit console: TestConsole, edit rng: random.Rng) {
  from = pick(edit rng, folders)
  to = pick(edit rng, folders.filter(folder => folder != from))
  pages = @pages_under(from).filter(page => not draft.intents.has(@homes[page]))
  expect_steps(console.send("MOVE {from}* {to}*"), "staged", pages.size)
  for page in pages {
    @intend(edit draft, page, :move(to + @homes[page][from.size..], false))
  }
}

fn Model.retire_folder(self, edit draft: Draft, edit console: TestConsole, edit rng: random.Rng) {
  (folder, other) = (pick(edit rng, folders), pick(edit rng, @homes.keys()))
  (fate, word): (Fate, Text) = match rng.below(3) {
    0 => (:replace(other), @name_for(draft, other))
    1 => (:gone, "GONE")
    else => (:undecided, "")
  }

  stale_steps = draft.stale_steps(self)
  pages = @pages_under(folder).filter(
    page => draft.intents.get(@homes[page])?.fate is none | some(:undecided)
      and fate != :replace(page)
      and not stale_steps.has(@homes[page])
  )
  expect_steps(console.send("RETIRE {folder}* {word}"), "staged", pages.size)
  for page in pages { @intend(edit draft, page, fate) }
}

// The addresses of the steps that a page or a wildcard stands for, in order.
fn Draft.matching(self, pages: Str) -> List<Text> {
  @intents.keys().sorted().filter(address => {
    if pages.strip_suffix("*") is some(folder) {
      address.starts_with(folder)
    } else {
      address == pages
    }
  })
}

fn Model.is_alias(self, address: Str) -> Bool {
  @living_at(address) is some(page) and @homes[page] != address
}

fn Draft.undo(edit self, model: Model, edit console: TestConsole, pages: Str) {
  removed = @matching(pages)
  if removed.is_empty() and model.is_alias(pages) {
    expect console.rejection("UNDO {pages}") == "no_page"
    return
  }

  @intents.retain((address, _) => not removed.has(address))
  expect_steps(console.send("UNDO {pages}"), "removed", removed.size)
}

// Each intent goes across with all that has happened since it was staged. Returns how it went.
fn Draft.transfer(
  edit self,
  edit other: Draft,
  model: Model,
  edit console: TestConsole,
  pages: Str,
) -> Text {
  (line, sent) = ("TRANSFER {pages} {other.number}", @matching(pages))
  if sent.is_empty() {
    expect console.rejection(line) == if model.is_alias(pages) { "no_page" } else { "no_match" }
    return "nothing to transfer"
  }

  response = console.send(line)
  clashing = sent.filter(address => other.intents.has(address))
  if not clashing.is_empty() {
    expect response.starts_with("{other.step_lines(clashing)}ERR clash ")
    return "transfer clash"
  }

  has_stale = @stale_steps(model).any(address => sent.has(address))
  for address in sent { other.intents[address] = @intents[address] }

  @intents.retain((address, _) => not sent.has(address))

  console.run("RESUME {other.number}")
  problems = lines_of(console.send("REVIEW"), ["problem"])
    .filter(problem => sent.has(problem.words().list()[1]))
  console.run("RESUME {@number}")
  expect response
    == other.step_lines(sent)
      + problems.map(problem => "{problem}\n").join("")
      + "OK transferred {sent.size.with_noun("step", "steps")} to change set {other.number}"
  if has_stale { "stale step transferred" } else { "transfer" }
}

fn Draft.step_lines(self, pages: [Text]) -> Text {
  pages
    .map(address => {
      intent = @intents[address]
      named = intent.named.join(" ")
      match intent.fate {
        :move(_, _) => "move {named}\n"
        :merge(_) => "merge {named}\n"
        :replace(_) | :undecided => "retire {named}\n"
        :gone => "retire {named} GONE\n"
      }
    })
    .join("")
}

fn expect_steps(response: Str, verb: Str, count: Int) {
  expect response.contains(if count == 0 { "ERR no_match " } else { "OK {verb} {count} step" })
}

// ## What publishing should do

fn keeps_links(fate: Fate?) -> Bool { fate is none | some(:move(_, _) | :merge(_)) }

fn heir(fates: Map<Page, Fate>, page: Page) -> Page? {
  match fates.get(page) {
    none | some(:move(_, _)) => page
    some(:merge(other) | :replace(other)) => other
    some(:gone | :undecided) => none
  }
}

fn Model.homes_after(self, fates: Map<Page, Fate>) -> Map<Page, Text> {
  var homes = copy @homes
  for page, fate in fates {
    if fate is :move(to, _) { homes[page] = to } else { homes.swap_remove(page) }
  }

  homes
}

fn Model.may_publish(self, fates: Map<Page, Fate>) -> Bool {
  if fates.is_empty() { return false }
  homes = @homes_after(fates)
  spots = homes.values().flat_map(home => @spots(home))
  Set.of(spots).size == spots.size and fates.all((page, fate) => match fate {
    :move(to, is_agreed) => is_agreed or not @takes_over(to, page)
    :merge(other) | :replace(other) => homes.has(other)
    :gone => true
    :undecided => not @has_visitors(fates, page)
  })
}

fn Model.has_visitors(self, fates: Map<Page, Fate>, page: Page) -> Bool {
  @visits.count((_, visited) => visited == some(page)) > @spots(@homes[page]).size
    or @referrers.any(referrer => @visits[referrer.1] == some(page))
    or @links.any(link => keeps_links(fates.get(link.0)) and @reached(link.0, link.1) == some(page))
}

fn Model.after(self, fates: Map<Page, Fate>, output: Str) -> Model {
  var next = Model {
    homes: @homes_after(fates),
    residents: @residents,
    referrers: @referrers,
    index_name: @index_name,
  }

  for address, visited in @visits {
    next.visits[address] = if visited is some(page) { heir(fates, page) } else { none }
  }

  for page in next.homes.keys() { next.settle(page) }

  for (page, href) in @links {
    if not keeps_links(fates.get(page)) { continue }
    holder = heir(fates, page) else panic("a page that keeps its links has an heir")
    (path, reached) = (follow(@homes[page], href), @reached(page, href))
    written = edited(output, @homes[page], href) else {
      expect if reached is some(target) {
        heir(fates, target) is none
      } else {
        path is some(closed) and @visits.has(closed) and next.living_at(closed) is not none
      }

      continue
    }

    next.links.add((holder, written))
    if reached is some(target) {
      expect heir(fates, target) is some(wanted) and next.reached(holder, written) == some(wanted)

      // A link is rewritten only if it has to be, and then to its page's own address.
      if written != href and heir(fates, target) is some(wanted) {
        expect follow(next.homes[holder], href) is some(asked)
          and next.living_at(asked) != some(wanted)
        expect follow(next.homes[holder], written) == some(next.homes[wanted])
      }
    } else {
      expect follow(next.homes[holder], written) == path
      expect next.reached(holder, written) is none
        or output.contains("catch {@homes[page]} {href} ")
    }
  }

  next
}

fn Model.link_texts(self) -> Set<Text> { Set.of(@links.map(link => @homes[link.0] + link.1)) }

// The least that it takes to save the links and redirects that differ in `next`.
fn Model.size_of_change(self, next: Model) -> Int {
  (links, next_links, table_lines) = (@link_texts(), next.link_texts(), @redirect_table())
  items = links.difference(next_links).keys()
    + next.redirect_table().filter(line => not table_lines.has(line))
  new_links = next_links.difference(links).keys()
  items.sum(item => bytes_per_item + item.size) + new_links.sum(link => link.size)
}

// What PUBLISH said to do with a link.
fn edited(output: Str, home: Str, href: Str) -> Text? {
  for line in output.lines() {
    if line == "unlink {home} {href}" { return none }
    if line.strip_prefix("rewrite {home} {href} ") is some(written) { return written }
  }

  href
}

// ## What the console should say

fn Model.line_for(self, address: Str) -> Text {
  page = @visits[address] else return "gone {address}"
  if @homes[page] == address {
    "page {address} {page}"
  } else if @spots(@homes[page]).has(address) {
    "alias {address} {@homes[page]}"
  } else {
    "redirect {address} {@homes[page]}"
  }
}

fn Model.redirect_table(self) -> List<Text> {
  @visits.keys()
    .sorted()
    .map(address => @line_for(address))
    .filter(line => not line.starts_with("page ") and not line.starts_with("alias "))
}

// Just the stale steps are called stale, before any other problem, unless their page has left.
fn Model.expect_problems(self, draft: Draft, review: Str) {
  all = lines_of(review, ["problem"])
  expect all.is_empty() or review.contains("\nOK not ready: {all.size} problem")
  for address, intent in draft.intents {
    var problems = all.filter_map(line => line.strip_prefix("problem {address} "))
    if not @homes.values().has(address) {
      expect problems is [only] and only.starts_with("not_live ")
    } else if intent.altered(self) is some(altered) {
      expect problems is [first, ..]
        and first.starts_with("stale another change set has altered {altered};")
      problems.remove(0)
    }

    expect problems.size <= 1 and problems.all(problem => not problem.starts_with("stale "))
  }
}

fn Model.expect_questions(self, fates: Map<Page, Fate>, review: Str) {
  asked = fates.keys().filter(page => fates[page] is :undecided and @has_visitors(fates, page))
  expect lines_of(review, ["ask"]).map(line => copy line.words().list()[1])
    == asked.map(page => @homes[page]).sorted()
}

// The review has to show each takeover, each link from another site that loses its page or is sent
// to an unrelated one, and each new line of the table.
fn Model.expect_foretold(self, next: Model, fates: Map<Page, Fate>, review: Str) {
  var takeovers = List<Text>(), breaks = List<Text>(), diversions = List<Text>()
  for page, home in next.homes {
    for spot in @spots(home) {
      if @is_anothers(spot, page) { takeovers.push("takeover {spot} was {@line_for(spot)}") }
    }
  }

  for (site, address) in @referrers {
    page = @visits[address] else {
      if next.visits[address] is not none { diversions.push("divert {site} {address}") }
      continue
    }

    if heir(fates, page) is none or next.visits[address] != heir(fates, page) {
      breaks.push("break {site} {address}")
    }
  }

  expect lines_of(review, ["takeover"]).sorted() == takeovers.sorted()
  expect lines_of(review, ["break"]).sorted() == breaks.sorted()
  expect lines_of(review, ["divert"]).sorted() == diversions.sorted()

  (earlier, later) = (@redirect_table(), next.redirect_table())
  foretold = lines_of(review, ["redirect", "gone"])
  expect foretold.all(line => later.has(line))
  expect later.all(line => earlier.has(line) or foretold.has(line))
}

fn Model.expect_same(self, edit console: TestConsole, output: Str) {
  expect lines_of(output, ["redirect", "gone"]) == @redirect_table()

  for page, home in @homes {
    shown = console.send("SHOW {home}")
    alias_lines = @spots(home)[1..].map(alias => "alias {alias} {home}")
    expect shown.starts_with("page {home} {page}\n" + alias_lines.join("\n"))
    expect lines_of(shown, ["alias"]) == alias_lines
    stored =
      shown.lines().filter_map(line => line.strip_prefix("link ").map(rest => copy rest.cut(' ').0))
    expect stored == @links.keys().filter(link => link.0 == page).map(link => copy link.1).sorted()

    inbound = @links
        .filter(link => @reached(link.0, link.1) == some(page))
        .map(link => "from {@homes[link.0]} {link.1}")
      + @referrers
        .filter(referrer => @visits[referrer.1] == some(page))
        .map(referrer => "referrer {referrer.0} {referrer.1}")
      + @visits.keys()
        .filter(address => @visits[address] == some(page) and not @spots(home).has(address))
        .map(address => "former {address}")
    expect lines_of(shown, ["from", "referrer", "former"]).sorted() == inbound.sorted()
  }
}

// ## Playing

// `seen` counts each kind of event, to show that the runs reach it.
type Run {
  console: TestConsole,
  rng: random.Rng,
  model: Model = Model {},
  drafts: List<Draft> = [],
  opened_count: Int = 0,
  seen: Map<Text, Int> = Map(),
}

// Opens a change set, or goes back to one that was left open.
fn Run.take_draft(edit self) -> Draft {
  if @rng.below(4) < @drafts.size {
    draft = @drafts.remove(@rng.below(@drafts.size))
    @console.run("RESUME {draft.number}")
    return draft
  }

  @console.run("OPEN Round")
  @opened_count += 1
  Draft { number: @opened_count }
}

fn Run.play_round(edit self) {
  if @rng.below(3) > 0 { @model.grow(edit @console, edit @rng) }
  if @model.homes.is_empty() { return }

  var draft = @take_draft()
  if @rng.below(2) == 0 {
    for address in draft.stale_steps(@model) { draft.undo(@model, edit @console, address) }
  }

  step_count = if draft.intents.is_empty() { 1 + @rng.below(4) } else { @rng.below(2) }
  for _ in 0..step_count { @model.stage(edit draft, edit @console, edit @rng) }

  if @rng.below(4) == 0 {
    @seen.increment(@model.name_by_destination(edit draft, edit @console, edit @rng))
  }

  if not @drafts.is_empty() and @rng.below(4) == 0 { @transfer(edit draft) }

  ready_review = @review(edit draft)
  if @rng.below(3) == 0 {
    @drafts.push(draft)
  } else if ready_review is some(review) {
    @publish(draft, review)
  } else {
    @console.run("DISCARD")
  }
}

fn Run.transfer(edit self, edit draft: Draft) {
  pages = pick(edit @rng, draft.intents.keys() + ["/*", "/a/*", "/b/*", "/c"])
  at = @rng.below(@drafts.size)
  @seen.increment(draft.transfer(edit @drafts[at], @model, edit @console, pages))
}

// Returns the review if the change set is ready.
fn Run.review(edit self, edit draft: Draft) -> Text? {
  review = @console.send("REVIEW")
  stale_steps = draft.stale_steps(@model)
  is_ready = stale_steps.is_empty() and @model.may_publish(draft.fates())
  expect review.contains("\nOK ready") == is_ready
  expect lines_of(review, ["move", "merge", "retire"])
    == draft.step_lines(draft.matching("/*")).lines().map(line => copy line)
  @model.expect_problems(draft, review)
  if stale_steps.is_empty() { @model.expect_questions(draft.fates(), review) }
  for line in lines_of(review, ["problem"]) { @seen.increment("problem {line.words().list()[2]}") }

  // An earlier code is good only if the review still reads the same.
  if draft.approved_review is some(earlier) and earlier != review {
    expect earlier.cut_last('\n').0 != review.cut_last('\n').0
    expect @console.rejection(publish_line(earlier)) == if is_ready { "changed" } else { "blocked" }
    @seen.increment("outdated code")
  }

  if not is_ready { return none }
  draft.approved_review = review
  review
}

fn Run.publish(edit self, draft: Draft, review: Str) {
  counted_size = @console.counted_size()
  output = @console.send(publish_line(review))
  expect output.ends_with("\nOK published change set {draft.number}")
  edits = lines_of(output, edit_words)
  expect edits == lines_of(review, edit_words)
  expect edits == lines_of(@console.send("REPORT {draft.number}"), edit_words)

  next = @model.after(draft.fates(), output)
  @model.expect_foretold(next, draft.fates(), review)
  expect counted_size >= @model.size_of_change(next)
  next.expect_same(edit @console, output)
  for edit other in @drafts {
    other.outdate(@model, next, draft.fates())
    if other.intents.any((_, intent) => intent.retires_an_heir(draft.fates())) {
      @seen.increment("retirement held back")
    }
  }

  @model = next

  @seen.increment("published")
  if draft.number < @opened_count { @seen.increment("published late") }
  for line in edits {
    @seen.increment(line.cut(' ').0)
    if line.contains(" was alias ") { @seen.increment("alias taken over") }
  }
}

fn Run.try_index(edit self) {
  if @model.try_index(edit @console, pick(edit @rng, index_names)) {
    @seen.increment(if @drafts.is_empty() { "index" } else { "index with open change sets" })
  } else {
    @seen.increment("clash")
  }
}

// With `has_aliases`, INDEX is tried now and then until it's accepted.
fn play(seed: u64, has_aliases: Bool) -> Map<Text, Int> {
  var run = Run { console: console_after(""), rng: random.new(seed) }
  for round in 0..28 {
    if has_aliases and run.model.index_name is none and run.rng.below(4) == 0 { run.try_index() }
    if round < 4 { run.model.grow(edit run.console, edit run.rng) } else { run.play_round() }
  }

  run.seen
}

test "the console agrees with the model, and the runs reach enough to show it" {
  set_time_limit(120s)
  has_aliases = each(false, true)
  var seen = Map<Text, Int>()
  for seed in 0..if has_aliases { 600 } else { 450 } {
    for event, count in play(u64(seed), has_aliases) { seen.get_or_insert(event, 0) += count }
  }

  if has_aliases {
    for event in ["index", "index with open change sets", "clash", "alias taken over"] {
      expect seen[event] > 20
    }
  }

  expect seen["published"] > 1_000
  expect seen["published late"] > 50 and seen["outdated code"] > 50
  expect seen["retirement held back"] > 5
  expect seen["transfer"] > 50 and seen["transfer clash"] > 50
  expect seen["stale step transferred"] > 5 and seen["nothing to transfer"] > 5
  expect seen["named by destination"] > 50
  expect seen["stale destination"] > 5 and seen["contested destination"] > 5
  for word in edit_words { expect seen[word] > 50 }
  for reason in [
    "not_live", "occupied", "contested", "takeover", "no_successor", "successor_leaves", "stale",
  ] {
    expect seen["problem {reason}"] > 5
  }
}

test "the console agrees with the model from any seed" (seed: u64, has_aliases: Bool) {
  _ = play(seed, has_aliases)
}
