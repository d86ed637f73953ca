// Why a command was rejected. A rejected command changes nothing.
import ./address { Address }
import ./plan { Step }

// `address` would be an alias of `page`, but it isn't that page's to have.
pub data Clash { page: Address, address: Address }

// Steps that are in a command's way, each with its page, in order of page.
pub type StepList = List<(Address, Step)>

// The client gets a line for each item that the case holds, and then "ERR", the word and the
// explanation. A word that's `_` is the case's name.
pub table Rejection        | word: Str = name | explanation: Str {
  unknown_command          | _                | "there's no such command; try HELP"
  usage                    | _                | "the arguments don't fit that command; try HELP"
  bad_text                 | _                | "a line has to be UTF-8, with no control characters"
  too_long                 | _                | "the line is too long"
  bad_address              | _                | "an address is a path such as /physics/staff.html, of up to 1000 bytes"
  bad_index                | "bad_address"    | "an index name is one file name, such as index.html"
  bad_folder               | _                | "a folder's address ends in a slash"
  bad_title                | _                | "a title has 1 to 300 bytes"
  bad_link                 | _                | "an href is a URL of up to 2000 bytes, and a relative one leads to an address"
  bad_referrer             | _                | "a referrer is an http or https URL of up to 2000 bytes"
  no_page                  | _                | "there's no live page at that address"
  taken                    | _                | "that's already a page's current or former address"
  other_index              | "taken"          | "the site has another index name, which can't be changed"
  no_change_set            | _                | "OPEN or RESUME a change set first"
  not_open                 | _                | "that change set isn't open; see CHANGES"
  no_match                 | _                | "there's no page there that this would apply to"
  same                     | _                | "a page can't be its own destination or successor"
  same_change_set          | "same"           | "that's the change set that you're working in"
  not_published            | _                | "that change set hasn't been published; see CHANGES"
  changed                  | _                | "that code isn't from an up-to-date review; REVIEW again"
  too_large                | _                | "the change set affects too many links and redirects; split it"
  blocked                  | _                | "the change set has problems or open questions; see REVIEW"
  full                     | _                | "that needs more addresses, links, referrers, change sets or steps than fit"
  alias_clash(List<Clash>) | "clash"          | "those pages can't have those aliases; move or merge pages first"
  step_clash(StepList)     | "clash"          | "the other change set already has those steps; UNDO them there, or yours here"
  ambiguous(StepList)      | _                | "the move there is stale or contested; use the page's present address"
}
