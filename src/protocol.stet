// Parses a line into a request.
import ./address { Address, IndexName }
import ./change_sets { ChangeId }
import ./directory { Title }
import ./plan { Successor }
import ./rejection { Rejection }
import ./staging { Instruction, Pages }

pub type Request = query(Query) | command(Command) | help | quit

pub type Query =
  | tree(folder: Address)
  | show(page: Address)
  | find(address: Address)
  | redirects
  | changes
  | review
  | report(ChangeId)

pub type Command =
  | put(page: Address, title: Title)
  | links(page: Address, hrefs: List<Text>)
  | referrers(address: Address, urls: List<Text>)
  | former(address: Address, successor: Address?)
  | index(name: IndexName)
  | open(title: Title)
  | resume(ChangeId)
  | discard
  | publish(code: Text)
  | stage(Instruction)
  | undo(Pages)
  | transfer(pages: Pages, to: ChangeId)

table Verb  | arguments: Str              | purpose: Str {
  tree      | "[folder/]"                 | "list a folder's pages and folders"
  show      | "page"                      | "show a page, its links and what leads to it"
  find      | "address"                   | "say what a visitor finds at an address"
  redirects | ""                          | "print the redirect table"
  put       | "page title"                | "add a page, or change its title"
  links     | "page [href ...]"           | "replace the links on a page"
  referrers | "address [url ...]"         | "replace the other sites' pages that link to an address"
  former    | "address page|GONE"         | "record a redirect from before the console"
  index     | "name"                      | "give the site's index file name, for good"
  changes   | ""                          | "list the change sets"
  open      | "title"                     | "open a change set, and work in it"
  resume    | "number"                    | "work in a change set that's open"
  move      | "page address [TAKEOVER]"   | "stage a move; folder/* folder/* moves a whole folder"
  merge     | "page page"                 | "stage the merging of the first page into the second"
  retire    | "page|folder/* [page|GONE]" | "stage a retirement, or choose its successor"
  undo      | "page|folder/*"             | "remove staged steps"
  transfer  | "page|folder/* number"      | "hand staged steps to another open change set"
  review    | ""                          | "show what publishing would do, and what's in the way"
  publish   | "code"                      | "publish the change set, with the code from its review"
  report    | "number"                    | "print a published change set's edits again"
  discard   | ""                          | "throw the change set away"
  help      | ""                          | "list the commands"
  quit      | ""                          | "close the connection"
}

pub fn help_lines() -> List<Text> {
  Verb.all.map(verb => {
    usage = "{verb.name.upper_ascii()} {verb.arguments}"
    "help {usage.pad_end(36)} {verb.purpose}"
  })
}

// Returns the token in a connection's first line.
pub fn parse_login(line: [u8]) -> Text? {
  [verb, token] = (try line.utf8()).words().list() else return none
  if verb.equals_no_case_ascii("login") { token } else { none }
}

pub fn parse(line: [u8]) -> Request {
  claim if succeeds {
    line.utf8() is some(text) and has_consent(result, text.words().list())
  }

  text = line.utf8() else fail Rejection.bad_text
  if text.chars.any(c => c != '\t' and c.is_unsafe_to_print()) { fail Rejection.bad_text }

  parse_words(text.words().list())
}

// A request agrees to a takeover, says that pages are gone or publishes only if its words say so.
pub spec fn has_consent(request: Request, words: [Str]) -> Bool {
  match request {
    :command(:stage(:move(page, to, true))) => words is [verb, from, destination, word]
      and verb.lower_ascii() == "move"
      and address.parse(from) == some(page)
      and address.parse(destination) == some(to)
      and word.equals_no_case_ascii("takeover")
    :command(:stage(:retire(_, :gone))) => words is [verb, _, word]
      and verb.lower_ascii() == "retire"
      and word.equals_no_case_ascii("gone")
    :command(:publish(code)) =>
      words is [verb, word] and verb.lower_ascii() == "publish" and word == code
    else => true
  }
}

fn parse_words(words: [Str]) -> Request {
  claim if succeeds { has_consent(result, words) }

  first = words.first() else fail Rejection.unknown_command
  verb = Verb.from_name(first.lower_ascii()) else fail Rejection.unknown_command
  match (verb, words[1..]) {
    (:tree, []) => :query(:tree(parse_folder("/")))
    (:tree, [folder]) => :query(:tree(parse_folder(folder)))
    (:show, [page]) => :query(:show(parse_address(page)))
    (:find, [wanted]) => :query(:find(parse_address(wanted)))
    (:redirects, []) => :query(:redirects)
    (:put, [page, _, ..]) => :command(:put(parse_address(page), parse_title(words[2..])))
    (:links, [page, ..]) => :command(:links(parse_address(page), owned(words[2..])))
    (:referrers, [to, ..]) => :command(:referrers(parse_address(to), owned(words[2..])))
    (:former, [former, successor]) =>
      :command(:former(parse_address(former), parse_successor(successor)))
    (:index, [name]) =>
      :command(:index(address.parse_index_name(name) else fail Rejection.bad_index))
    (:changes, []) => :query(:changes)
    (:open, [_, ..]) => :command(:open(parse_title(words[1..])))
    (:resume, [number]) => :command(:resume(parse_change_id(number)))
    (:move, [from, to]) => :command(:stage(parse_move(from, to)))
    (:move, [page, to, flag]) if flag.equals_no_case_ascii("takeover") =>
      :command(:stage(:move(parse_address(page), parse_address(to), true)))
    (:merge, [page, into]) => :command(:stage(:merge(parse_address(page), parse_address(into))))
    (:retire, [pages]) => :command(:stage(:retire(parse_pages(pages), :undecided)))
    (:retire, [pages, word]) => {
      successor: Successor = if parse_successor(word) is some(page) { :page(page) } else { :gone }
      :command(:stage(:retire(parse_pages(pages), successor)))
    }
    (:undo, [pages]) => :command(:undo(parse_pages(pages)))
    (:transfer, [pages, number]) => :command(:transfer(parse_pages(pages), parse_change_id(number)))
    (:review, []) => :query(:review)
    (:publish, [code]) => :command(:publish(code))
    (:report, [number]) => :query(:report(parse_change_id(number)))
    (:discard, []) => :command(:discard)
    (:help, []) => :help
    (:quit, []) => :quit
    else => fail Rejection.usage
  }
}

fn parse_move(from: Str, to: Str) -> Instruction {
  match (parse_pages(from), parse_pages(to)) {
    (:one(page), :one(destination)) => :move(page, destination, false)
    (:under(folder), :under(destination)) => :move_folder(folder, destination)
    else => fail Rejection.usage
  }
}

fn parse_pages(word: Str) -> Pages {
  typed = word.strip_suffix("*") else return :one(parse_address(word))
  folder = parse_folder(typed)

  // /p/.. is a folder once its dots are resolved, but /p/..* isn't a wildcard.
  if not typed.ends_with("/") { fail Rejection.bad_folder }
  :under(folder)
}

fn parse_change_id(word: Str) -> ChangeId {
  ChangeId(word.parse_digits(10) else fail Rejection.usage)
}

fn parse_address(word: Str) -> Address { address.parse(word) else fail Rejection.bad_address }

fn parse_successor(word: Str) -> Address? {
  if word.equals_no_case_ascii("gone") { none } else { parse_address(word) }
}

fn parse_folder(word: Str) -> Address {
  folder = parse_address(word)
  if not address.is_folder(folder) { fail Rejection.bad_folder }
  folder
}

fn parse_title(words: [Str]) -> Title { Title.of(words.join(" ")) else fail Rejection.bad_title }

fn owned(words: [Str]) -> List<Text> { words.map(word => copy word) }
