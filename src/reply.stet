// A reply is any number of lines of data, and then one line that begins with OK or ERR. A line of
// data begins with a lower-case word, so it can't be taken for the last line.
import ./address { Address }
import ./directory { Directory, Entry }
import ./plan { Step }
import ./rejection { Rejection }

pub spec fn listing(lines: [Text]) -> [u8] { lines.flat_map(line => "{line}\n".bytes) }

pub fn ok(summary: Str, lines: [Text] = []) -> Text {
  claim result == listing(lines) + "OK {summary}\n"

  joined(lines) + "OK {summary}\n"
}

pub fn rejected(reason: Rejection) -> Text {
  lines: List<Text> = match reason {
    :alias_clash(clashes) => clashes.map(clash => "clash {clash.page} {clash.address}")
    :step_clash(steps) | :ambiguous(steps) => step_lines(steps)
    else => []
  }

  joined(lines) + "ERR {reason.word} {reason.explanation}\n"
}

fn joined(lines: [Text]) -> Text {
  claim result == listing(lines)

  var text = ""
  for line in lines { text.add("{line}\n") }

  text
}

// The line for an address. A former address's is its line in the redirect table.
pub fn entry_line(address: Address, entry: Entry) -> Text {
  match entry {
    :live(title) => "page {address} {title}"
    :moved(page) | :replaced(page) => "redirect {address} {page}"
    :gone => "gone {address}"
    :alias(page) => "alias {address} {page}"
  }
}

pub fn takeover_line(address: Address, entry: Entry) -> Text {
  "takeover {address} was {entry_line(address, entry)}"
}

pub fn redirect_table(directory: Directory) -> List<Text> {
  // The table has a line for each former address, and no other lines.
  claim every address: Address {
    if directory.entries.row(address) is some(entry) and entry is :moved(_) | :replaced(_) | :gone {
      result.has(entry_line(address, entry))
    }
  }

  claim every line in result {
    any address: Address {
      directory.entries.row(address) is some(entry)
        and entry is :moved(_) | :replaced(_) | :gone
        and line == entry_line(address, entry)
    }
  }

  var lines = List<Text>()
  for row in directory.entries.all() {
    entry = row.value()
    if entry.is_former() { lines.push(entry_line(row.key(), entry)) }
  }

  lines
}

pub fn step_lines(steps: [(Address, Step)]) -> List<Text> {
  steps.map(((page, step)) => step_line(page, step))
}

pub fn step_line(page: Address, step: Step) -> Text {
  match step {
    :move(to, _) => "move {page} {to}"
    :merge(into) => "merge {page} {into}"
    :retire(:page(successor)) => "retire {page} {successor}"
    :retire(:gone) => "retire {page} GONE"
    :retire(:undecided) => "retire {page}"
  }
}
