// The two times that a change has, and which of them decides what.
//
// `tx.now` is the store's time. It dates what's saved, and most of the store's rules go by it. But
// it stands still for up to a minute after the server's clock is set back, and a silent machine's
// report would pass for fresh all that while. So:
// - A change that relies on a report only allows what both times do. control.stet offers no such
//   change without `Times`, and begins each by saving what has lapsed by the clock.
// - Any other change, such as an opening or a closing, goes by `tx.now` alone.
// - Every reply shows rights and conditions by the clock, whether it follows a read or a write.
// - `watch` saves what's ahead of the clock as lapsed, even if no request comes.
// - rules/clock.stet refuses any change that still rests on a report that's ahead of the clock.
import tasks
import server/rules
import server/saved_state { Tx }
import ./control
import ./interlock { max_report_life, Report }
import ./state { database, State }
import ./window { max_opening_lead }

pub type Times { pub readonly store: Moment, pub readonly clock: Moment }

pub fn times(tx: Tx) -> Times { Times { store: tx.now, clock: Clock.now() } }

// The time to judge a report by, so that it's only accepted if it's fresh by both.
pub fn Times.for_report(self, report: Report) -> Moment {
  if report.is_fresh(@clock) { @store } else { @clock }
}

// Without this, what's ahead of the clock would count again as the clock caught up with it.
pub fn watch() {
  while tasks.sleep(1s) is :woke {
    for id in machines_ahead_of(database.state(), Clock.now()) {
      database.change(rules.no_caller(), (state, tx) => {
        tx.allow_when_full()
        control.catch_up(edit state, id, Clock.now())
      })
    }
  }
}

// The machines whose report or open window is too far ahead of the clock.
fn machines_ahead_of(state: State, clock: Moment) -> Set<Text> {
  var ids =
    Set.of(state.machines.all_by(it => it.goes_stale.index).after(clock + max_report_life).keys())
  for row in state.windows.all_by(it => it.opened).after(clock + max_opening_lead) {
    ids.add(row.value().terms.machine)
  }

  ids
}
