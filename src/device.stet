// The routes that a machine calls, with its own key. Each is safe to repeat, and has to run every
// time, so they use `database.change`, which ignores an idempotency key.
import error
import json { Json }
import server/http { Response, SignedIn }
import server/verbs { Verbs }
import ./access
import ./clock
import ./command { Name, Order, Outcome, Value }
import ./control
import ./interlock { BadConfirmation, Badge, Conditions, Doors, Mode, Receipt, Report, Sequence }
import ./rights { Refusal }
import ./room
import ./state { database, State }
import ./views { RestorationList, WindowView }

pub fn add_routes(edit router: http.Router<Text>) {
  router.with(http.Options { caller_kinds: ["team_key"] }, group => {
    group.with(
      http.Options { max_body: 1 << 20 },
      large => large.write("POST /device/reports", report),
    )
    group.write("POST /device/confirmation", confirm)
    group.write("DELETE /device/confirmation", withdraw)
    group.write("PUT /device/commands/:id/outcome", record_outcome)
    group.write("POST /device/windows/:id/restored", mark_restored)
  })
}

data NewReport is Json {
  sequence: Sequence,
  observed_at: Moment,
  mode: Mode,
  doors: Doors,
  operator: Badge?,
  settings: Map<Name, Value> = Map(),  // Those that a technician may change, as they are now.
}

fn NewReport.to_report(self) -> Report {
  conditions = Conditions { mode: @mode, doors: @doors, operator: @operator }
  Report { sequence: @sequence, observed_at: @observed_at, conditions }
}

// `prompt` is there while the operator's confirmation is all that movement lacks.
data ReportAnswer {
  receipt: Receipt,
  window: WindowView?,
  prompt: Int?,
  command: Order?,
  restoration: RestorationList?,
}

ReportAnswer is Json { writes_null = true }

// A report that isn't accepted still gets 200, since it may have taken rights away, and a 4xx would
// undo that.
fn report(caller: SignedIn<Text>, body: http.Later<NewReport>) -> Response {
  new = body.read() catch unreadable {
    dispute_last_report(caller)
    fail unreadable
  }

  memory = room.measure()
  database.change(caller, (state, tx) => {
    memory.make_room_for_report(edit tx)
    (machine_id, times) = (access.calling_machine(tx, caller), clock.times(tx))
    answer = control.receive_report(edit state, machine_id, new.to_report(), new.settings, times)
    http.json_of(200, report_answer(state, machine_id, answer, times.clock))
  })
}

// This is a change of its own, so that the unreadable report's 400 doesn't undo it.
fn dispute_last_report(caller: SignedIn<Text>) {
  database.change(caller, (state, tx) => {
    tx.allow_when_full()
    control.dispute_report(edit state, access.calling_machine(tx, caller), tx.now)
  })
}

fn report_answer(
  state: State,
  machine_id: Str,
  take answer: control.Answer,
  now: Moment,
) -> ReportAnswer {
  window = state.current_window(machine_id).map(((id, _)) => views.window(state, id, now))
  needs_confirmation = window?.limited_by == Refusal.not_confirmed
  prompt = if needs_confirmation { some(state.machine(machine_id).interlock.prompt) } else { none }
  restoration = if state.unrestored_window(machine_id) is some(id) {
    views.restoration_list(state, id)
  } else {
    none
  }

  ReportAnswer { receipt: answer.receipt, window, prompt, command: answer.order, restoration }
}

data Confirmation is Json { operator: Badge, prompt: Int }

fn confirm(caller: SignedIn<Text>, answer: Confirmation) -> Response {
  database.change(caller, (state, tx) => {
    (machine_id, times) = (access.calling_machine(tx, caller), clock.times(tx))
    control.confirm_movement(
      edit state,
      machine_id,
      answer.operator,
      answer.prompt,
      times,
    ) catch e {
      fail error.conflict("the confirmation doesn't count", code: code_for(e))
    }

    http.empty(204)
  })
}

fn code_for(bad: BadConfirmation) -> error.Sentence {
  match bad {
    :refused(reason) => "{reason}"
    :another_operator => "another_operator"
    :old_prompt => "old_prompt"
  }
}

fn withdraw(caller: SignedIn<Text>) -> Response {
  database.change(caller, (state, tx) => {
    tx.allow_when_full()
    control.drop_movement(edit state, access.calling_machine(tx, caller), tx.now)
    http.empty(204)
  })
}

fn record_outcome(caller: SignedIn<Text>, id: Str, outcome: Outcome) -> Response {
  database.change(caller, (state, tx) => {
    window_id = error.found(state.commands.get(id)).window
    access.require_window_on(state, access.calling_machine(tx, caller), window_id)
    control.record_outcome(edit state, id, outcome)
    http.empty(204)
  })
}

fn mark_restored(caller: SignedIn<Text>, id: Str) -> Response {
  database.change(caller, (state, tx) => {
    access.require_window_on(state, access.calling_machine(tx, caller), id)
    control.mark_restored(edit state, id, tx.now)
    http.empty(204)
  })
}
