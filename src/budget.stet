// Limits the size of one publication, since other editors' writes wait while it's saved. It's
// counted during review, so a change set that's called ready isn't too large to save.
import ./rejection { Rejection }

pub const max_bytes = 64 << 20
pub const bytes_per_item = 100

pub type Budget { pub readonly spent: Int = 0 }

pub fn Budget.new() -> Budget { Budget {} }

// Counts a link, a redirect or a referrer, with the size of its old and new text.
pub fn Budget.spend(edit self, bytes: Int) {
  @spent += bytes_per_item + bytes
  if @spent > max_bytes { fail Rejection.too_large }
}
