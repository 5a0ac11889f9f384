// The routes that a machine calls, with its own key.
import json { Json }
import server/http { Request, Response, SignedIn }
import server/verbs { Verbs }
import ./access
import ./control
import ./interlock { Badge, Conditions, Doors, Mode, Receipt, Report, Sequence }
import ./state { database }
import ./views { WindowView }

pub fn add_routes(edit router: http.Router<Text>) {
  router.with(http.Options { caller_kinds: ["team_key"] }, group => {
    group.write("POST /device/reports", report)
  })
}

data NewReport is Json {
  sequence: Sequence,
  observed_at: Moment,
  mode: Mode,
  doors: Doors,
  operator: Badge?,
}

fn NewReport.to_report(self) -> Report {
  conditions = Conditions { mode: @mode, doors: @doors, operator: @operator }
  Report { sequence: @sequence, observed_at: @observed_at, conditions }
}

data ReportAnswer { receipt: Receipt, window: WindowView? }
ReportAnswer is Json { writes_null = true }

// A report that isn't accepted still gets 200, since it may have taken rights away, and a 4xx would
// undo that.
fn report(caller: SignedIn<Text>, request: Request, new: NewReport) -> Response {
  database.write(request, caller, (state, tx) => {
    machine_id = access.calling_machine(tx, caller)
    receipt = control.receive_report(edit state, machine_id, new.to_report(), tx.now)
    window = state.current_window(machine_id).map(((id, _)) => views.window(state, id, tx.now))
    http.json_of(200, ReportAnswer { receipt, window })
  })
}
