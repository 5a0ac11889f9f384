// Keeps memory for what has to work however full the service is: closing windows, taking reports
// and giving out lists. The store itself only refuses changes from 75% of the memory limit.
import error
import serving
import server/config
import server/saved_state { Tx }

const percent_for_new_work = 60

// How full memory was as a request began, since a change can't ask.
pub type Room { has_some_for_new_work: Bool, is_nearly_gone: Bool }

pub fn measure() -> Room {
  Room {
    has_some_for_new_work: not serving.lasts_past(percent_for_new_work, 0),
    is_nearly_gone: not config.has_memory_for_growth(),
  }
}

// A change that adds a window, a scope or a command calls this after its other refusals.
pub fn Room.require_for_new_work(self) {
  if not @has_some_for_new_work {
    full = error.new(507, "the rest of the memory is kept for closings and reports", code: "memory")
    fail error.with_client_message(full, "there's no room to save it")
  }
}

// A report only draws on the store's reserve when memory is nearly gone. On a full disk, reports
// would soon use up what closing a window needs.
pub fn Room.make_room_for_report(self, edit tx: Tx) {
  if @is_nearly_gone { tx.allow_when_full() }
}
