// Makes a reviewed change set live.
import ./change_sets { ChangeId }
import ./directory
import ./links { Link }
import ./rejection { Rejection }
import ./relinking
import ./review { Review }
import ./session { Session }
import ./state { State }

// Publishes the session's change set. `code` comes from the editor's review, which is made again
// here, since the site or the change set may have changed after it was read.
pub fn publish(edit state: State, session: Session, code: Str, now: Moment) -> ChangeId {
  // The site changes only by the plan of a review that has no problems and no open questions.
  claim before directory.Directory.reorganize(_, plan) {
    last Review.new returned reviewed and reviewed.is_ready() and identical(plan, reviewed.plan)
  }

  id = session.change_id()
  reviewed = Review(state, id, session.hosts)
  if not reviewed.is_ready() { fail Rejection.blocked }
  if reviewed.code() != code { fail Rejection.changed }

  state.directory.reorganize(reviewed.plan)
  update_links(edit state, reviewed)
  state.change_sets.mark_published(id, session.editor, now, reviewed.effects)
  id
}

// All the old links are removed before any new one is added, since pages may have swapped places.
fn update_links(edit state: State, reviewed: Review) {
  for page, _ in reviewed.plan.steps {
    if reviewed.plan.retires(page) { state.links.set_links(page, []) }
  }

  var removed = List<Link>(), added = List<Link>()
  for relink in reviewed.relinks {
    removed.push(relink.link)
    if relink.href is some(href) {
      added.push(Link { page: relinking.new_page(reviewed.plan, relink.link), href })
    }
  }

  state.links.exchange(removed, added)
}
