// The stored data, and the rules that every change to it has to follow.
import server/saved_state
import server/store
import ./address { Address, aliases }
import ./change_sets { ChangeId, ChangeSets }
import ./directory { Directory }
import ./links { Links }
import ./plan { Plan }

pub type State {
  pub directory: Directory = Directory(),
  pub links: Links = Links(),
  pub change_sets: ChangeSets = ChangeSets(),
}

pub State is store.Tables

// What a change set would do to the site as it is now.
pub fn State.plan(self, id: ChangeId) -> Plan { @change_sets.plan(id, @directory.index_name) }

// The plan has exactly the steps that are staged in the change set, and the site's index name.
pub spec fn State.has_plan(self, id: ChangeId, plan: Plan) -> Bool {
  plan.index_name == @directory.index_name
    and every page: Address { plan.steps.get(page) == @change_sets.step(id, page) }
}

pub const database = saved_state.Database<State>.new()

pub State is saved_state.Stored {
  // This runs after every change, and nothing is saved if a rule is broken.
  fn rules(before: State, after: State, edit tx: saved_state.Tx) {
    entries = after.directory.entries

    is_remembered =
      entries.all_changes(before.directory.entries, (_, _, entry) => entry is not none)
    tx.guard_rule("no address is ever forgotten", is_remembered)

    // Counting is slow in a large change, and only an address that was live can have been led to.
    is_one_hop = entries.all_changes(
      before.directory.entries,
      (address, was, entry) => match entry {
        some(:live(_)) => true
        some(:moved(page) | :replaced(page)) if entries.get(page) is not some(:live(_)) => false
        else => was is not some(:live(_)) or entries.count_by(it => it.redirect, address) == 0
      },
    )

    tx.guard_rule("every redirect ends at a live page", is_one_hop)

    keeps_aliases = entries.all_changes(before.directory.entries, (address, was, entry) => {
      is_stolen = was is some(:alias(page)) and entry != was and after.directory.is_live(page)
      not is_stolen and match entry {
        some(:live(_)) =>
          after.directory.aliases_of(address) == aliases(address, after.directory.index_name)
        some(:alias(page)) if not after.directory.is_live(page) => false
        else => was is not some(:live(_)) or entries.count_by(it => it.alias, address) == 0
      }
    })

    tx.guard_rule("a page's aliases lead to it", keeps_aliases)

    // The same rules are proved of every command, leaving out the tests that break them.
    if not tx.skips_proof {
      proved require after.directory.remembers(before.directory)
      proved require if before.directory.is_sound() { after.directory.is_sound() }
    }
  }
}

pub proof fn new_state_is_sound() { claim State {}.directory.is_sound() }
