// What the console knows about one connection.
import ./change_sets { ChangeId }
import ./href { Host }
import ./rejection { Rejection }

pub data Session { editor: Text, hosts: List<Host>, selected: ChangeId? = none }

// The change set that the editor is working in. Someone else may have closed it since.
pub fn Session.change_id(self) -> ChangeId { @selected else fail Rejection.no_change_set }
