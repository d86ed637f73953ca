// The change sets in which editors stage their steps. Staging changes nothing on the site.
import server/store
import ./address { Address, IndexName }
import ./directory { Title }
import ./plan { Plan, Step }
import ./rejection { Rejection }

const max_open = 100
const max_steps = 10_000  // in one change set
const lines_per_report_part = 100

pub type ChangeId = distinct Int

pub data ChangeSet { title: Title, opened_by: Text }

pub data Publication { title: Title, published_by: Text, at: Moment }

// A report is saved in parts, since one large row would hold up the server as it was written.
data ReportPart { lines: List<Text> }

// `publication_count` is how many change sets had been published when the step was staged.
pub data Staged { step: Step, publication_count: Int }

pub type ChangeSets {
  last_id: Int = 0,
  pub readonly open: store.Table<ChangeId, ChangeSet> = store.Table(),
  pub readonly steps: store.Table<(ChangeId, Address), Staged> = store.Table(),
  pub readonly published: store.Table<ChangeId, Publication> = store.Table(),
  reports: store.Table<(ChangeId, Int), ReportPart> = store.Table(),

  // These two tell which steps are stale (see staleness.stet). For each address that a page has
  // left or moved to, aliases included, this has the count of publications just afterwards.
  pub readonly changed_hands: store.Table<Address, Int> = store.Table(),

  // The same count, for each address whose page has taken in one that was merged or retired.
  pub readonly took_in: store.Table<Address, Int> = store.Table(),
}

pub ChangeSets is store.Tables

pub fn ChangeSets.new() -> ChangeSets { ChangeSets {} }

pub fn ChangeSets.add(edit self, change_set: ChangeSet) -> ChangeId {
  if @open.size() >= max_open { fail Rejection.full }
  @last_id += 1
  @open.insert(ChangeId(@last_id), change_set)
  ChangeId(@last_id)
}

pub fn ChangeSets.check_open(self, id: ChangeId) {
  if not @open.has(id) { fail Rejection.not_open }
}

pub fn ChangeSets.discard(edit self, id: ChangeId) {
  claim @has_no_new_steps(old self)

  @check_open(id)
  @open.remove(id)
  for key in @steps.all().under(id).keys() { @steps.remove(key) }
}

pub fn ChangeSets.step_count(self, id: ChangeId) -> Int { @steps.count_under(id) }

pub spec fn ChangeSets.step(self, id: ChangeId, page: Address) -> Step? {
  @steps.row((id, page))?.step
}

pub spec fn ChangeSets.has_no_new_steps(self, earlier: ChangeSets) -> Bool {
  every id: ChangeId {
    every page: Address {
      @step(id, page) is none or @has_step_of(earlier, id, id, page)
    }
  }
}

// A page's step in `id`, or its lack of one, is just what it had earlier in `source`.
pub spec fn ChangeSets.has_step_of(
  self,
  earlier: ChangeSets,
  source: ChangeId,
  id: ChangeId,
  page: Address,
) -> Bool {
  @steps.row((id, page)) == earlier.steps.row((source, page))
}

// The steps are in order of address.
pub fn ChangeSets.plan(self, id: ChangeId, index_name: IndexName?) -> Plan {
  claim succeeds == @open.has(id)
  claim if succeeds { result.index_name == index_name }
  claim if succeeds {
    every page: Address { result.steps.get(page) == @step(id, page) }
  }

  @check_open(id)
  rows = @steps.all().under(id).to_list()
  steps = Map.of(rows, ((key, staged)) => (key.1, staged.step))
  prove every row in rows { row.0.0 == id and @step(id, row.0.1) == some(row.1.step) }
  prove every page, step in steps { @step(id, page) == some(step) }
  prove every row in rows { steps.has(row.0.1) }
  prove every page: Address {
    if @step(id, page) is not none { rows.map(row => row.0).has((id, page)) }
  }

  prove every page: Address {
    if @step(id, page) is not none { steps.has(page) }
  }

  Plan(steps, index_name)
}

// Replaces any step that the page has already.
pub fn ChangeSets.stage(edit self, id: ChangeId, page: Address, step: Step) {
  claim if succeeds {
    every any_id: ChangeId {
      every any_page: Address {
        if any_id == id and any_page == page {
          @step(id, page) == some(step)
        } else {
          @has_step_of(old self, any_id, any_id, any_page)
        }
      }
    }
  }

  @check_open(id)
  @steps.put((id, page), Staged { step, publication_count: @published.size() })
  if @step_count(id) > max_steps { fail Rejection.full }
}

pub fn ChangeSets.unstage(edit self, id: ChangeId, page: Address) { @steps.remove((id, page)) }

// Hands these pages' steps to another change set. Each keeps its count of publications, since
// nobody has looked at it again, so one that's stale stays stale.
pub fn ChangeSets.transfer(edit self, from: ChangeId, to: ChangeId, pages: [Address]) {
  proved require from != to

  claim if fails { identical(self, old self) }
  claim if succeeds {
    every page in pages { (old self).step(to, page) is none }
  }

  claim if succeeds {
    every id: ChangeId {
      every page: Address {
        if id == from and pages.has(page) {
          @step(id, page) is none
        } else {
          @has_step_of(old self, if id == to and pages.has(page) { from } else { id }, id, page)
        }
      }
    }
  }

  clashing = pages.filter_map(page => @steps.get((to, page)).map(staged => (page, staged.step)))
  if not clashing.is_empty() { fail Rejection.step_clash(clashing) }
  if @step_count(to) + pages.size > max_steps { fail Rejection.full }

  for page in pages {
    staged = @steps.get((from, page)) else panic("only pages with steps are transferred")
    @steps.remove((from, page))
    @steps.insert((to, page), staged)
  }
}

// Closes a change set, and keeps its report for whoever has to make the edits.
pub fn ChangeSets.mark_published(
  edit self,
  id: ChangeId,
  editor: Str,
  now: Moment,
  report: [Text],
) {
  claim succeeds == (old @open).has(id)
  claim if succeeds { @keeps_report(id, report) }
  claim @has_no_new_steps(old self)

  change_set = @open.get(id) else fail Rejection.not_open
  @published.insert(id, Publication { title: change_set.title, published_by: editor, at: now })
  @save_report(id, report)
  @discard(id)
}

pub spec fn ChangeSets.keeps_report(self, id: ChangeId, report: [Text]) -> Bool {
  every number: Size {
    start = number * lines_per_report_part
    if start < report.size {
      @reports.row((id, number)) is some(part)
        and part.lines == report[start..min(start + lines_per_report_part, report.size)]
    }
  }
}

fn ChangeSets.save_report(edit self, id: ChangeId, report: [Text]) {
  claim @keeps_report(id, report)

  for number in 0..report.size.ceil_div(lines_per_report_part) {
    part = report[number * lines_per_report_part..].first_items(lines_per_report_part)
    @reports.insert((id, number), ReportPart { lines: copy part })
  }
}

pub fn ChangeSets.report(self, id: ChangeId) -> List<Text> {
  if not @published.has(id) { fail Rejection.not_published }
  @reports.all().under(id).values().flat_map(part => copy part.lines)
}

// Only staleness.record calls these two.
pub fn ChangeSets.mark_changed_hands(edit self, address: Address) {
  @changed_hands.put(address, @published.size())
}

pub fn ChangeSets.mark_took_in(edit self, page: Address) { @took_in.put(page, @published.size()) }
