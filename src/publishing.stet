// Makes a reviewed change set live.
import ./address { Address }
import ./directory
import ./links { Link }
import ./rejection { Rejection }
import ./relinking
import ./review { Review }
import ./session { Session }
import ./state { State }

// Publishes the session's change set. `code` comes from the editor's review, which is made again
// here, since the site or the change set may have changed after it was read. Returns that review.
pub fn publish(edit state: State, session: Session, code: Str, now: Moment) -> Review {
  // The site changes only by the plan of a review that has no problems and no open questions.
  claim before directory.Directory.reorganize(_, plan) {
    last Review.new returned reviewed and reviewed.is_ready() and identical(plan, reviewed.plan)
  }

  // That plan is what's staged in the editor's change set, and the editor sent that review's code.
  claim if succeeds {
    session.selected == some(result.id) and result.is_of(old state) and result.code() == code
  }

  claim if succeeds {
    every page, _ in result.plan.steps { not (old state).change_sets.is_stale(result.id, page) }
  }

  // A retired page that anything still leads to has been given a successor or GONE.
  claim if succeeds {
    every page, step in result.plan.steps {
      if step is :retire(successor)
          and review.has_visitors(old state, result.plan, page, session.hosts) {
        successor is :page(_) | :gone
      }
    }
  }

  // A page that visitors still come to is never marked gone unless an editor said GONE.
  claim if succeeds {
    every page: Address {
      if (old state).directory.is_live(page)
          and state.directory.entries.row(page) == some(:gone)
          and review.has_visitors(old state, result.plan, page, session.hosts) {
        (old state).change_sets.step(result.id, page) == some(:retire(:gone))
      }
    }
  }

  id = session.change_id()
  reviewed = Review(state, id, session.hosts)
  if not reviewed.is_ready() { fail Rejection.blocked }
  if reviewed.code() != code { fail Rejection.changed }

  state.directory.reorganize(reviewed.plan)
  update_links(edit state, reviewed)
  state.change_sets.mark_published(id, session.editor, now, reviewed.effects)
  reviewed
}

// All the old links are removed before any new one is added, since pages may have swapped places.
fn update_links(edit state: State, reviewed: Review) {
  for page, _ in reviewed.plan.steps {
    if reviewed.plan.retires(page) { state.links.set_links(page, []) }
  }

  var removed = List<Link>(), added = List<Link>()
  for relink in reviewed.relinks {
    removed.push(relink.link)
    if relink.href is some(href) {
      added.push(Link { page: relinking.new_page(reviewed.plan, relink.link), href })
    }
  }

  state.links.exchange(removed, added)
}
