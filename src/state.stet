// The stored data, and the rules that every change to it has to pass, which are in rules/.
part rules/people, rules/windows, rules/movement, rules/commands, rules/changes, rules/lists
part rules/clock

import server/saved_state { Tx }
import server/store
import ./command { Action, Command, Name }
import ./interlock { Interlock, max_report_life }
import ./ledger { Ledger }
import ./rights { Refusal }
import ./travel
import ./window { Window }

pub const admin_role = 1

// One of the builder's technicians, under their member id.
pub data Technician { name: Text }

// A member whom the admin has admitted as an owner, under their member id.
pub data Admission {}

pub type MachineName = Text where 1 <= it.size <= 200

// A change to a setting, which the answer to a machine's last accepted report told it to make.
pub data SentChange { window: Text, start_by: Moment }

// `owner` is a member's id. `sent_change` outlasts the report, since a machine whose report is
// disputed or forgotten may still make the change.
//
// The first release noted neither a sent change nor a setting that a report left out. So
// `sent_change` and a ledger's `is_applied` can only be relied on once a later release has accepted
// a report, which sets `has_reported_since_first_release`.
pub data Machine {
  owner: Text,
  name: MachineName,
  interlock: Interlock = Interlock.new(),
  sent_change: SentChange? = none,
  has_reported_since_first_release: Bool = false,
}

pub Machine is store.Row { has_reported_since_first_release as "is_tracked" }

pub data MachineIndexes { owner: store.Index<Text>, goes_stale: store.Due }

pub MachineIndexes is store.Indexes<Text, Machine> {
  fn add_keys(edit self, _id: Text, machine: Machine) {
    @owner.add(machine.owner)
    @goes_stale.add(machine.interlock.report?.stale_at())
  }
}

pub data WindowIndexes {
  machine: store.Index<Text>,
  technician: store.Index<Text>,
  open_for: store.Index<Text>,  // Open windows, by technician.
  current: store.Index<Text>,   // Open windows, by machine, which has at most one.
  // Those that await restoration, by machine, which has at most one.
  unrestored: store.Index<Text>,
  opened: store.Index<Moment>,  // Open windows, by `opened_at`.
  ends: store.Due,
}

pub WindowIndexes is store.Indexes<Text, Window> {
  fn add_keys(edit self, _id: Text, window: Window) {
    @machine.add(window.terms.machine)
    @technician.add(window.terms.technician)
    if window.awaits_restoration() { @unrestored.add_unique(window.terms.machine) }
    if window.closing is none {
      @open_for.add(window.terms.technician)
      @current.add_unique(window.terms.machine)
      @opened.add(window.terms.opened_at)
      @ends.add(window.terms.ends_at)
    }
  }
}

// Both are by window. Only one command waits at a time, so that moves can't pile up.
pub data CommandIndexes { window: store.Index<Text>, waiting: store.Index<Text> }

pub CommandIndexes is store.Indexes<Text, Command> {
  fn add_keys(edit self, _id: Text, command: Command) {
    @window.add(command.window)
    if command.status is :waiting { @waiting.add_unique(command.window) }
  }
}

pub type State {
  pub technicians: store.Table<Text, Technician> = store.Table(),
  pub admissions: store.Table<Text, Admission> = store.Table(),
  pub machines: store.Table<Text, Machine, store.InMemory, MachineIndexes> = store.Table(),
  pub windows: store.Table<Text, Window, store.InMemory, WindowIndexes> = store.Table(),
  pub commands: store.Table<Text, Command, store.InMemory, CommandIndexes> = store.Table(),
}

pub State is store.Tables

pub const database = saved_state.Database<State>.new()

// For an id that came from another row or from a key.
pub fn State.machine(self, id: Str) -> Machine {
  @machines.get(id) else panic("a machine is never removed")
}

pub fn State.window(self, id: Str) -> Window {
  @windows.get(id) else panic("a window is never removed")
}

pub fn State.command(self, id: Str) -> Command {
  @commands.get(id) else panic("a command is never removed")
}

// The first release admitted nobody, so owning a machine counts too.
pub fn State.is_admitted(self, member: Str) -> Bool {
  claim result
    == (@admissions.row(member) is not none or any id: Text { @machines.row(id)?.owner == member })

  @admissions.has(member) or @machines.count_by(it => it.owner, member) > 0
}

// The machine's open window, and its id.
pub fn State.current_window(self, machine_id: Str) -> (Text, Window)? {
  claim if result is some((id, window)) {
    @windows.row(id) is some(stored)
      and identical(stored, window)
      and window.terms.machine == machine_id
      and window.closing is none
  }

  // There's no other.
  claim every id: Text {
    if @windows.row(id) is some(window)
        and window.terms.machine == machine_id
        and window.closing is none {
      result?.0 == id
    }
  }

  @windows.find(it => it.current, machine_id)
}

// The id of the closed window whose restoration list the machine hasn't dealt with.
pub fn State.unrestored_window(self, machine_id: Str) -> Text? {
  claim every id: Text {
    (result == id)
      == (@windows.row(id) is some(window)
        and window.terms.machine == machine_id
        and window.awaits_restoration())
  }

  @windows.find(it => it.unrestored, machine_id)?.0
}

// The command that waits for the machine's next report, and its id.
pub fn State.waiting_command(self, window_id: Str) -> (Text, Command)? {
  claim if result is some((id, command)) {
    @commands.row(id) == command and command.window == window_id and command.status is :waiting
  }

  @commands.find(it => it.waiting, window_id)
}

// Returns none if the window's technician may have this done now.
pub fn State.refusal_of_action(self, window_id: Str, action: Action, now: Moment) -> Refusal? {
  window = @window(window_id)
  window.refusal_of_action(@machine(window.terms.machine).interlock, action, now)
}

// Whether the machine may yet make one of the window's changes without having said so.
pub fn State.has_change_under_way(self, window_id: Str, now: Moment) -> Bool {
  machine = @machine(@window(window_id).terms.machine)
  if not machine.has_reported_since_first_release {
    return @has_first_release_change_under_way(window_id, now)
  }

  machine.sent_change is some(sent) and sent.window == window_id and now < sent.start_by
}

// The first release saved no `sent_change`. So any change that it sent counts as under way until a
// report has shown it, or the latest `start_by` that it could have had is reached.
fn State.has_first_release_change_under_way(self, window_id: Str, now: Moment) -> Bool {
  window = @window(window_id)
  @commands.all_with_key(it => it.window, window_id).values().any(command => {
    command.status is :sent(at)
      and now < min(at + max_report_life, window.terms.ends_at)
      and command.action is :set(wanted)
      and window.ledger.changes.get(wanted.setting)?.is_applied == false
  })
}

pub State is saved_state.Stored {
  keeps_members = true

  fn rules(before: State, after: State, edit tx: Tx) {
    // A new table won't compile until it's listed here.
    State { technicians: _, admissions: _, machines: _, windows: _, commands: _ } = after

    technician_rules(before, after, edit tx)
    owner_rules(before, after, edit tx)
    window_rules(before, after, edit tx)
    confirmation_rules(before, after, edit tx)
    waiting_move_rules(before, after, edit tx)
    request_rules(before, after, edit tx)
    sending_rules(before, after, edit tx)
    sent_change_rules(before, after, edit tx)
    list_rules(before, after, edit tx)
    mark_rules(before, after, edit tx)
    approval_rules(before, after, edit tx)
    clock_rules(before, after, edit tx)

    // So that travel is never out of date. Testing this would take a walk of the window's commands.
    if not tx.skips_proof {
      proved require travel.stays_counted(before, after)
    }
  }
}

// Whether `rule` holds of each command that this change sends.
inline fn all_just_sent(before: State, after: State, rule: fn(Command) -> Bool) -> Bool {
  after.commands.all_changes(before.commands, (_, was, now) => {
    command = now else return true
    if command.status is not :sent(_) or was?.status == command.status { return true }
    rule(command)
  })
}

fn saves_new_report(before: State, after: State, machine_id: Str) -> Bool {
  report = after.machines.get(machine_id)?.interlock.report else return false
  before.machines.get(machine_id)?.interlock.report != report
}

fn State.is_owner_of(self, window: Window, member: Str) -> Bool {
  @machines.get(window.terms.machine)?.owner == member
}
