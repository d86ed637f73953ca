// Why a command was rejected. A rejected command changes nothing.

// The client gets "ERR", the case's word and its explanation.
pub table Rejection | explanation: Str {
  unknown_command   | "there's no such command; try HELP"
  usage             | "the arguments don't fit that command; try HELP"
  bad_text          | "a line has to be UTF-8, with no control characters"
  too_long          | "the line is too long"
  bad_address       | "an address is a path such as /physics/staff.html, of up to 1000 bytes"
  bad_index         | "an index name is one file name, such as index.html"
  bad_folder        | "a folder's address ends in a slash"
  bad_title         | "a title has 1 to 300 bytes"
  bad_link          | "an href is a URL of up to 2000 bytes, and a relative one leads to an address"
  bad_referrer      | "a referrer is an http or https URL of up to 2000 bytes"
  no_page           | "there's no live page at that address"
  taken             | "that's already a page's current or former address"
  other_index       | "the site has another index name, which can't be changed"
  no_change_set     | "OPEN or RESUME a change set first"
  not_open          | "that change set isn't open; see CHANGES"
  no_match          | "there's no page there that this would apply to"
  same              | "a page can't be its own destination or successor"
  same_change_set   | "that's the change set that you're working in"
  not_published     | "that change set hasn't been published; see CHANGES"
  changed           | "that code isn't from an up-to-date review; REVIEW again"
  too_large         | "the change set affects too many links and redirects; split it"
  blocked           | "the change set has problems or open questions; see REVIEW"
  full              | "that needs more addresses, links, referrers, change sets or steps than fit"
}

pub fn Rejection.word(self) -> Str {
  match self {
    :bad_index => "bad_address"
    :other_index => "taken"
    :same_change_set => "same"
    else => @name
  }
}
