// A reply is any number of lines of data, and then one line that begins with OK or ERR. A line of
// data begins with a lower-case word, so it can't be taken for the last line.
import ./address { Address }
import ./change_sets { StepClashes }
import ./clashes { Clashes }
import ./directory { Directory, Entry }
import ./plan { Step }
import ./rejection { Rejection }
import ./staging { Ambiguity }

pub spec fn listing(lines: [Text]) -> [u8] { lines.flat_map(line => "{line}\n".bytes) }

pub fn ok(summary: Str, lines: [Text] = []) -> Text {
  claim result == listing(lines) + "OK {summary}\n"

  var reply = ""
  for line in lines { reply.add("{line}\n") }

  reply + "OK {summary}\n"
}

pub fn rejected(reason: Rejection) -> Text { "ERR {reason.word()} {reason.explanation}\n" }

pub fn clashed(clashes: Clashes) -> Text {
  var reply = ""
  for clash in clashes.all { reply.add("clash {clash.page} {clash.address}\n") }

  reply + "ERR clash those pages can't have those aliases; move or merge pages first\n"
}

pub fn steps_clashed(clashes: StepClashes) -> Text {
  step_listing(clashes.steps)
    + "ERR clash the other change set already has those steps; UNDO them there, or yours here\n"
}

pub fn ambiguous(ambiguity: Ambiguity) -> Text {
  step_listing(ambiguity.moves)
    + "ERR ambiguous the move there is stale or contested; use the page's present address\n"
}

fn step_listing(steps: [(Address, Step)]) -> Text {
  steps.map(((page, step)) => "{step_line(page, step)}\n").join("")
}

// The line for an address. A former address's is its line in the redirect table.
pub fn entry_line(address: Address, entry: Entry) -> Text {
  match entry {
    :live(title) => "page {address} {title}"
    :moved(page) | :replaced(page) => "redirect {address} {page}"
    :gone => "gone {address}"
    :alias(page) => "alias {address} {page}"
  }
}

pub fn takeover_line(address: Address, entry: Entry) -> Text {
  "takeover {address} was {entry_line(address, entry)}"
}

pub fn redirect_table(directory: Directory) -> List<Text> {
  // The table has a line for each former address, and no other lines.
  claim every address: Address {
    if directory.entries.row(address) is some(entry) and entry is :moved(_) | :replaced(_) | :gone {
      result.has(entry_line(address, entry))
    }
  }

  claim every line in result {
    any address: Address {
      directory.entries.row(address) is some(entry)
        and entry is :moved(_) | :replaced(_) | :gone
        and line == entry_line(address, entry)
    }
  }

  var lines = List<Text>()
  for row in directory.entries.all() {
    entry = row.value()
    if entry.is_former() { lines.push(entry_line(row.key(), entry)) }
  }

  lines
}

pub fn step_line(page: Address, step: Step) -> Text {
  match step {
    :move(to, _) => "move {page} {to}"
    :merge(into) => "merge {page} {into}"
    :retire(:page(successor)) => "retire {page} {successor}"
    :retire(:gone) => "retire {page} GONE"
    :retire(:undecided) => "retire {page}"
  }
}
