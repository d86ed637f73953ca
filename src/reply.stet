// A reply is any number of lines of data, and then one line that begins with OK or ERR. A line of
// data begins with a lower-case word, so it can't be taken for the last line.
import ./address { Address }
import ./directory { Directory, Entry }
import ./plan { Step }
import ./rejection { Rejection }

pub fn ok(summary: Str, lines: [Text] = []) -> Text {
  var reply = ""
  for line in lines { reply.add("{line}\n") }

  reply + "OK {summary}\n"
}

pub fn rejected(reason: Rejection) -> Text { "ERR {reason.name} {reason.explanation}\n" }

// The line for an address. A former address's is its line in the redirect table.
pub fn entry_line(address: Address, entry: Entry) -> Text {
  match entry {
    :live(title) => "page {address} {title}"
    :moved(page) | :replaced(page) => "redirect {address} {page}"
    :gone => "gone {address}"
  }
}

pub fn redirect_table(directory: Directory) -> List<Text> {
  var lines = List<Text>()
  for row in directory.entries.all() {
    entry = row.value()
    if entry is not :live(_) { lines.push(entry_line(row.key(), entry)) }
  }

  lines
}

pub fn step_line(page: Address, step: Step) -> Text {
  match step {
    :move(to, _) => "move {page} {to}"
    :merge(into) => "merge {page} {into}"
    :retire(:page(successor)) => "retire {page} {successor}"
    :retire(:gone) => "retire {page} GONE"
    :retire(:undecided) => "retire {page}"
  }
}
