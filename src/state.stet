// The stored data, and the rules that every change to it has to pass.
import server/saved_state { Tx }
import server/store
import ./command { Action, Command, Name }
import ./interlock { Interlock, max_report_life }
import ./ledger { Ledger }
import ./rights { Refusal }
import ./travel
import ./window { max_opening_lead, Window }

pub const admin_role = 1

// One of the builder's technicians, under their member id.
pub data Technician { name: Text }

// A member whom the admin has admitted as an owner, under their member id.
pub data Admission {}

pub type MachineName = Text where 1 <= it.size <= 200

// A change to a setting, which the answer to a machine's last accepted report told it to make.
pub data SentChange { window: Text, start_by: Moment }

// `owner` is a member's id. `sent_change` outlasts the report, since a machine whose report is
// disputed or forgotten may still make the change.
//
// The first release noted neither a sent change nor a setting that a report left out. `is_tracked`
// is whether a report has been accepted since then.
pub data Machine {
  owner: Text,
  name: MachineName,
  interlock: Interlock = Interlock.new(),
  sent_change: SentChange? = none,
  is_tracked: Bool = false,
}

pub data MachineIndexes { owner: store.Index<Text>, goes_stale: store.Due }

pub MachineIndexes is store.Indexes<Text, Machine> {
  fn add_keys(edit self, _id: Text, machine: Machine) {
    @owner.add(machine.owner)
    @goes_stale.add(machine.interlock.report?.stale_at())
  }
}

pub data WindowIndexes {
  machine: store.Index<Text>,
  technician: store.Index<Text>,
  open_for: store.Index<Text>,  // Open windows, by technician.
  current: store.Index<Text>,   // Open windows, by machine, which has at most one.
  // Those that await restoration, by machine, which has at most one.
  unrestored: store.Index<Text>,
  opened: store.Index<Moment>,  // Open windows, by `opened_at`.
  ends: store.Due,
}

pub WindowIndexes is store.Indexes<Text, Window> {
  fn add_keys(edit self, _id: Text, window: Window) {
    @machine.add(window.terms.machine)
    @technician.add(window.terms.technician)
    if window.awaits_restoration() { @unrestored.add_unique(window.terms.machine) }
    if window.closing is none {
      @open_for.add(window.terms.technician)
      @current.add_unique(window.terms.machine)
      @opened.add(window.terms.opened_at)
      @ends.add(window.terms.ends_at)
    }
  }
}

// Both are by window. Only one command waits at a time, so that moves can't pile up.
pub data CommandIndexes { window: store.Index<Text>, waiting: store.Index<Text> }

pub CommandIndexes is store.Indexes<Text, Command> {
  fn add_keys(edit self, _id: Text, command: Command) {
    @window.add(command.window)
    if command.status is :waiting { @waiting.add_unique(command.window) }
  }
}

pub type State {
  pub technicians: store.Table<Text, Technician> = store.Table(),
  pub admissions: store.Table<Text, Admission> = store.Table(),
  pub machines: store.Table<Text, Machine, store.InMemory, MachineIndexes> = store.Table(),
  pub windows: store.Table<Text, Window, store.InMemory, WindowIndexes> = store.Table(),
  pub commands: store.Table<Text, Command, store.InMemory, CommandIndexes> = store.Table(),
}

pub State is store.Tables

pub const database = saved_state.Database<State>.new()

// For an id that came from another row or from a key.
pub fn State.machine(self, id: Str) -> Machine {
  @machines.get(id) else panic("a machine is never removed")
}

pub fn State.window(self, id: Str) -> Window {
  @windows.get(id) else panic("a window is never removed")
}

pub fn State.command(self, id: Str) -> Command {
  @commands.get(id) else panic("a command is never removed")
}

// The first release admitted nobody, so owning a machine counts too.
pub fn State.is_admitted(self, member: Str) -> Bool {
  claim result
    == (@admissions.row(member) is not none or any id: Text { @machines.row(id)?.owner == member })

  @admissions.has(member) or @machines.count_by(it => it.owner, member) > 0
}

// The machine's open window, and its id.
pub fn State.current_window(self, machine_id: Str) -> (Text, Window)? {
  claim if result is some((id, window)) {
    @windows.row(id) is some(stored)
      and identical(stored, window)
      and window.terms.machine == machine_id
      and window.closing is none
  }

  @windows.find(it => it.current, machine_id)
}

// The id of the closed window whose restoration list the machine hasn't dealt with.
pub fn State.unrestored_window(self, machine_id: Str) -> Text? {
  claim every id: Text {
    (result == id)
      == (@windows.row(id) is some(window)
        and window.terms.machine == machine_id
        and window.awaits_restoration())
  }

  @windows.find(it => it.unrestored, machine_id)?.0
}

// The command that waits for the machine's next report, and its id.
pub fn State.waiting_command(self, window_id: Str) -> (Text, Command)? {
  claim if result is some((id, command)) {
    @commands.row(id) == command and command.window == window_id and command.status is :waiting
  }

  @commands.find(it => it.waiting, window_id)
}

// Returns none if the window's technician may have this done now.
pub fn State.refusal(self, window_id: Str, action: Action, now: Moment) -> Refusal? {
  window = @window(window_id)
  window.refusal_of(@machine(window.terms.machine).interlock, action, now)
}

// Whether the machine may yet make one of the window's changes without having said so.
pub fn State.has_change_under_way(self, window_id: Str, now: Moment) -> Bool {
  machine = @machine(@window(window_id).terms.machine)
  if not machine.is_tracked { return @has_recent_unseen_change(window_id, now) }
  machine.sent_change is some(sent) and sent.window == window_id and now < sent.start_by
}

// Whether no report has shown some change whose `start_by` could still be ahead.
fn State.has_recent_unseen_change(self, window_id: Str, now: Moment) -> Bool {
  window = @window(window_id)
  @commands.all_with_key(it => it.window, window_id).values().any(command => {
    command.status is :sent(at)
      and now < min(at + max_report_life, window.terms.ends_at)
      and command.action is :set(wanted)
      and window.ledger.changes.get(wanted.setting)?.is_applied == false
  })
}

// The machines whose report or open window is too far ahead of the clock.
pub fn State.machines_ahead_of(self, clock: Moment) -> Set<Text> {
  var ids =
    Set.of(@machines.all_by(it => it.goes_stale.index).after(clock + max_report_life).keys())
  for row in @windows.all_by(it => it.opened).after(clock + max_opening_lead) {
    ids.add(row.value().terms.machine)
  }

  ids
}

fn State.has_report_ahead(self, machine_id: Str, clock: Moment) -> Bool {
  @machines.get(machine_id)?.interlock.report is some(report) and report.is_ahead_of(clock)
}

// Whether a move waits in the machine's open window.
fn State.has_waiting_move(self, machine_id: Str) -> Bool {
  claim result == any id: Text {
    @commands.row(id) is some(command)
      and command.is_waiting_move()
      and @windows.row(command.window) is some(window)
      and window.closing is none
      and window.terms.machine == machine_id
  }

  (window_id, _) = @current_window(machine_id) else return false
  (_, command) = @waiting_command(window_id) else return false
  command.action is :move(_)
}

// Every waiting move is in an open window, on a machine whose confirmation still stands.
spec fn State.waiting_moves_are_confirmed(self) -> Bool {
  every id: Text {
    if @commands.row(id) is some(command) and command.is_waiting_move() {
      @windows.row(command.window) is some(window)
        and window.closing is none
        and @machines.row(window.terms.machine)?.interlock.is_confirmed == true
    }
  }
}

pub proof fn new_state_has_no_unconfirmed_move() { claim State {}.waiting_moves_are_confirmed() }

pub State is saved_state.Stored {
  keeps_members = true

  fn rules(before: State, after: State, edit tx: Tx) {
    // A new table won't compile until it's listed here.
    State { technicians, admissions, machines, windows, commands } = after

    by_admin = technicians.all_changes(before.technicians, (_, _, _) => tx.role >= admin_role)
    kept_by_admin = tx.keeps_rule("only an admin says who is a technician", by_admin)
    proved require kept_by_admin

    // Anyone can open windows for a technician, so a change that closed them could be made too
    // large to save.
    stands_alone = technicians.all_changes(before.technicians, (_, _, now) => {
      now is not none or windows.all_changes(before.windows, (_, _, _) => false)
    })

    kept_stands_alone =
      tx.keeps_rule("a dismissal doesn't wait for any window to close", stands_alone)
    proved require kept_stands_alone

    revives_nothing = technicians.all_changes(before.technicians, (member, was, now) => {
      was is not none or now is none or windows.count_by(it => it.open_for, member) == 0
    })

    kept_revives_nothing = tx.keeps_rule("an appointment revives no window", revives_nothing)
    proved require kept_revives_nothing

    admitted_for_good = admissions.all_changes(before.admissions, (_, _, now) => {
      now is not none and tx.role >= admin_role
    })

    kept_admitted_for_good =
      tx.keeps_rule("only an admin admits an owner, and nobody withdraws that", admitted_for_good)
    proved require kept_admitted_for_good

    by_admitted = machines.all_changes(before.machines, (_, was, now) => {
      machine = now else return true
      was is not none or before.is_admitted(machine.owner)
    })

    kept_by_admitted = tx.keeps_rule("only an admitted owner registers a machine", by_admitted)
    proved require kept_by_admitted

    same_owner = machines.all_changes(before.machines, (_, was, now) => {
      now is some(machine) and machine.owner == (was?.owner else tx.user_id)
    })

    kept_same_owner = tx.keeps_rule("a machine stays with the member who registered it", same_owner)
    proved require kept_same_owner

    fresh_prompt = machines.all_changes(before.machines, (_, was, now) => {
      earlier = was?.interlock else return true
      later = now?.interlock else return false
      has_dropped = earlier.is_confirmed and not later.is_confirmed
      later.prompt > earlier.prompt or (later.prompt == earlier.prompt and not has_dropped)
    })

    kept_fresh_prompt = tx.keeps_rule("a prompt is never used again after a drop", fresh_prompt)
    proved require kept_fresh_prompt

    confirmed_anew = windows.all_changes(before.windows, (_, was, now) => {
      window = now else return true
      if was is not none or window.closing is not none { return true }
      awaits_new_confirmation(before, after, window.terms.machine)
    })

    kept_confirmed_anew = tx.keeps_rule("a new window needs a new confirmation", confirmed_anew)
    proved require kept_confirmed_anew

    canceled_at_drop = machines.all_changes(before.machines, (id, was, now) => {
      now?.interlock.prompt == was?.interlock.prompt
        or was is none
        or not after.has_waiting_move(id)
    })

    kept_canceled_at_drop = tx.keeps_rule("no move waits through a drop", canceled_at_drop)
    proved require kept_canceled_at_drop

    // This is only true of every route because no move ever waits without a confirmation.
    releases_nothing = machines.all_changes(before.machines, (id, was, now) => {
      is_confirmation = was?.interlock.is_confirmed == false and now?.interlock.is_confirmed == true
      not is_confirmation or not after.has_waiting_move(id)
    })

    tx.guard_rule("a confirmation releases no move that was already waiting", releases_nothing)
    if not tx.skips_proof {
      proved require if before.waiting_moves_are_confirmed() { after.waiting_moves_are_confirmed() }
      proved require if before.waiting_moves_are_confirmed() { releases_nothing }
    }

    by_owner = windows.all_changes(before.windows, (_, was, now) => {
      now is some(window) and match was {
        some(earlier) => window.terms == earlier.terms
        none => after.is_owner_of(window, tx.user_id)
      }
    })

    kept_by_owner =
      tx.keeps_rule("a window has the terms that the machine's owner gave it", by_owner)
    proved require kept_by_owner

    scoped_by_owner = windows.all_changes(before.windows, (_, was, now) => {
      earlier = was else return true
      window = now else return true
      window.scope == earlier.scope
        or (window.scope is not none
          and earlier.is_open(tx.now)
          and after.is_owner_of(window, tx.user_id))
    })

    kept_scoped_by_owner =
      tx.keeps_rule("only the owner replaces an open window's scope", scoped_by_owner)
    proved require kept_scoped_by_owner

    same_axes = windows.all_changes(before.windows, (_, was, now) => {
      window = now else return true
      if was is none or was?.scope?.value.axes == window.scope?.value.axes { return true }
      awaits_new_confirmation(before, after, window.terms.machine)
    })

    kept_same_axes = tx.keeps_rule("new axes or limits need a new confirmation", same_axes)
    proved require kept_same_axes

    after_restoration = windows.all_changes(before.windows, (_, was, now) => {
      window = now else return true
      was is not none
        or window.closing is not none
        or after.unrestored_window(window.terms.machine) is none
    })

    kept_after_restoration =
      tx.keeps_rule("no window opens while a restoration list is outstanding", after_restoration)
    proved require kept_after_restoration

    stays_closed = windows.all_changes(before.windows, (_, was, now) => {
      was?.closing is none or now?.closing == was?.closing
    })

    kept_stays_closed = tx.keeps_rule("a closed window stays closed", stays_closed)
    proved require kept_stays_closed

    only_shrinks = windows.all_changes(before.windows, (_, was, now) => {
      earlier = was else return true
      window = now else return false
      by_its_owner = after.is_owner_of(window, tx.user_id)
      earlier.closing is none
        or keeps_edits(earlier.ledger, window.ledger, may_approve: by_its_owner)
    })

    kept_only_shrinks =
      tx.keeps_rule("a closed window's list only loses what the owner approves", only_shrinks)
    proved require kept_only_shrinks

    marked_for_good = windows.all_changes(before.windows, (_, was, now) => {
      was?.closing is none
        or was?.restored_at is none
        or (now?.restored_at == was?.restored_at and now?.ledger == was?.ledger)
    })

    kept_marked_for_good =
      tx.keeps_rule("a list that has been marked as dealt with never changes", marked_for_good)
    proved require kept_marked_for_good

    // Otherwise the machine would never be sent the list, and the next window could open.
    issued_first = windows.all_changes(before.windows, (_, was, now) => {
      now?.restored_at == was?.restored_at or was?.closing is not none
    })

    kept_issued_first = tx.keeps_rule("a list is only dealt with after it's issued", issued_first)
    proved require kept_issued_first

    // This is only guarded, since a proof doesn't know that a machine's key is never its owner.
    marked_in_time = windows.all_changes(before.windows, (id, was, now) => {
      window = now else return true
      window.restored_at == was?.restored_at
        or not after.is_owner_of(window, tx.user_id)
        or not after.has_change_under_way(id, tx.now)
    })

    tx.guard_rule("an owner marks no list while one of its changes is under way", marked_in_time)

    by_technician = commands.all_changes(before.commands, (_, was, now) => {
      now is some(command) and match was {
        some(earlier) => command.window == earlier.window and command.action == earlier.action
        none => windows.get(command.window)?.terms.technician == tx.user_id
      }
    })

    kept_by_technician =
      tx.keeps_rule("a command is what the window's technician asked for", by_technician)
    proved require kept_by_technician

    is_final = commands.all_changes(before.commands, (_, was, now) => {
      was?.status is none | some(:waiting) or now?.status == was?.status
    })

    kept_is_final = tx.keeps_rule("a command that has stopped waiting never waits again", is_final)
    proved require kept_is_final

    sent_if_allowed = all_just_sent(before, after, command => {
      window = windows.get(command.window) else return false
      machine = machines.get(window.terms.machine) else return false
      window.refusal(machine.interlock, command.action.level(), tx.now) is none
    })

    kept_sent_if_allowed =
      tx.keeps_rule("a command is only sent while it's allowed", sent_if_allowed)
    proved require kept_sent_if_allowed

    // The window's travel has the move once it's sent, so this goes by the window as it was.
    sent_in_scope = all_just_sent(before, after, command => {
      window = before.windows.get(command.window) else return false
      window.refusal_by_scope(command.action) is none
        and windows.get(command.window)?.scope == window.scope
    })

    kept_sent_in_scope = tx.keeps_rule("no command is sent that its scope refuses", sent_in_scope)
    proved require kept_sent_in_scope

    // So that travel is never out of date. Testing this would take a walk of the window's commands.
    if not tx.skips_proof {
      proved require travel.stays_counted(before, after)
    }

    sent_if_appointed = all_just_sent(before, after, command => {
      windows.get(command.window) is some(window) and technicians.has(window.terms.technician)
    })

    kept_sent_if_appointed =
      tx.keeps_rule("no command is sent for a dismissed technician", sent_if_appointed)
    proved require kept_sent_if_appointed

    with_new_report = all_just_sent(before, after, command => {
      windows.get(command.window) is some(window)
        and saves_new_report(before, after, window.terms.machine)
    })

    kept_with_new_report =
      tx.keeps_rule("a command is only sent as its machine's new report is saved", with_new_report)
    proved require kept_with_new_report

    is_recorded = all_just_sent(before, after, command => {
      :set(wanted) = command.action else return true
      window = windows.get(command.window) else return false
      window.ledger.changes.get(wanted.setting) is some(change) and not change.is_approved
    })

    kept_is_recorded =
      tx.keeps_rule("no setting is changed without its original on record", is_recorded)
    proved require kept_is_recorded

    // An earlier report may show what the last window left behind, and has since been restored.
    seen_in_window = all_just_sent(before, after, command => {
      if command.action is not :set(_) { return true }
      terms = windows.get(command.window)?.terms else return false
      report = machines.get(terms.machine)?.interlock.report else return false
      report.observed_at >= terms.opened_at
    })

    kept_seen_in_window =
      tx.keeps_rule("a setting is only changed on a report from its own window", seen_in_window)
    proved require kept_seen_in_window

    is_under_way = all_just_sent(before, after, command => {
      if command.action is not :set(_) { return true }
      terms = windows.get(command.window)?.terms else return false
      machine = machines.get(terms.machine) else return false
      report = machine.interlock.report else return false
      machine.is_tracked
        and machine.sent_change is some(sent)
        and sent.window == command.window
        and sent.start_by == min(report.stale_at(), terms.ends_at)
    })

    kept_is_under_way =
      tx.keeps_rule("a change that's sent is under way until its start_by", is_under_way)
    proved require kept_is_under_way

    ends_at_report = machines.all_changes(before.machines, (_, was, now) => {
      has_reported = now?.interlock.report is some(report) and was?.interlock.report != report
      if has_reported { return true }
      now?.sent_change == was?.sent_change and (was is none or now?.is_tracked == was?.is_tracked)
    })

    kept_ends_at_report =
      tx.keeps_rule("only an accepted report ends a change under way early", ends_at_report)
    proved require kept_ends_at_report

    same_originals = windows.all_changes(before.windows, (_, was, now) => {
      earlier = was else return true
      window = now else return false
      by_its_owner = after.is_owner_of(window, tx.user_id)
      keeps_originals(earlier.ledger, window.ledger, may_approve: by_its_owner)
    })

    kept_same_originals =
      tx.keeps_rule("an original is kept until the owner approves the change", same_originals)
    proved require kept_same_originals

    seen_now = windows.all_changes(before.windows, (_, was, now) => {
      earlier = was else return true
      window = now else return true
      is_fresh = machines.get(window.terms.machine) is some(machine)
        and machine.is_tracked
        and not earlier.has_missed_reports()
        and machine.interlock.refusal(:read, tx.now) is none

      approves_only_shown(earlier.ledger, window.ledger, is_fresh)
    })

    kept_seen_now =
      tx.keeps_rule("a change is only approved while a fresh report shows its value", seen_now)
    proved require kept_seen_now

    tracked_by_report = windows.all_changes(before.windows, (_, was, now) => {
      earlier = was else return true
      window = now else return true
      if not earlier.has_missed_reports() or window.has_missed_reports() { return true }
      saves_new_report(before, after, window.terms.machine)
    })

    kept_tracked_by_report =
      tx.keeps_rule("only an accepted report brings an old list up to date", tracked_by_report)
    proved require kept_tracked_by_report

    // The rules above go by `tx.now`, which stands still for up to a minute after the clock is set
    // back. These are only guarded, since a proof can't compare two readings of the clock.
    clock = Clock.now()
    saved_in_time = machines.all_changes(before.machines, (id, was, now) => {
      later = now?.interlock else return true
      is_new = later.report != was?.interlock.report
        or (later.is_confirmed and was?.interlock.is_confirmed != true)

      not is_new or not after.has_report_ahead(id, clock)
    })

    tx.guard_rule("no report that's ahead of the clock is saved or confirmed", saved_in_time)

    asked_in_time = commands.all_changes(before.commands, (_, was, now) => {
      command = now else return true
      if command.status is not :waiting | :sent(_) or was?.status == command.status { return true }
      windows.get(command.window) is some(window)
        and not after.has_report_ahead(window.terms.machine, clock)
    })

    tx.guard_rule("no command waits or leaves on a report that's ahead of the clock", asked_in_time)

    approved_in_time = windows.all_changes(before.windows, (_, was, now) => {
      earlier = was else return true
      window = now else return true
      not after.has_report_ahead(window.terms.machine, clock)
        or approves_only_shown(earlier.ledger, window.ledger, is_fresh: false)
    })

    tx.guard_rule("nothing is approved on a report that's ahead of the clock", approved_in_time)
  }
}

// Whether `rule` holds of each command that this change sends.
inline fn all_just_sent(before: State, after: State, rule: fn(Command) -> Bool) -> Bool {
  after.commands.all_changes(before.commands, (_, was, now) => {
    command = now else return true
    if command.status is not :sent(_) or was?.status == command.status { return true }
    rule(command)
  })
}

// Whether this change leaves the machine unconfirmed, with every earlier prompt void.
fn awaits_new_confirmation(before: State, after: State, machine_id: Str) -> Bool {
  earlier = before.machines.get(machine_id)?.interlock else return false
  later = after.machines.get(machine_id)?.interlock else return false
  not later.is_confirmed and later.prompt > earlier.prompt
}

fn saves_new_report(before: State, after: State, machine_id: Str) -> Bool {
  report = after.machines.get(machine_id)?.interlock.report else return false
  before.machines.get(machine_id)?.interlock.report != report
}

fn State.is_owner_of(self, window: Window, member: Str) -> Bool {
  @machines.get(window.terms.machine)?.owner == member
}

fn keeps_originals(before: Ledger, after: Ledger, may_approve: Bool) -> Bool {
  claim if after.extends(before) { result }

  before.changes.all((setting, change) => {
    later = after.changes.get(setting) else return false
    change.is_approved
      or (later.original == change.original and (may_approve or not later.is_approved))
  })
}

// They differ at most in which changes are in place, and by new approvals.
pub fn keeps_edits(before: Ledger, after: Ledger, may_approve: Bool) -> Bool {
  claim if after.has_edits_of(before) { result }

  // So the list loses nothing without an approval, gains nothing, and keeps its originals.
  claim every name: Name {
    if result and after.owed(name) != before.owed(name) {
      may_approve and after.changes.get(name)?.is_approved == true
    }
  }

  after.changes.all((setting, _) => before.changes.has(setting))
    and before.changes.all((setting, change) => {
      later = after.changes.get(setting) else return false
      later.original == change.original
        and later.value == change.value
        and (later.is_approved == change.is_approved or (later.is_approved and may_approve))
    })
}

fn approves_only_shown(before: Ledger, after: Ledger, is_fresh: Bool) -> Bool {
  claim if after.extends(before) { result }

  before.changes.all((setting, change) => {
    later = after.changes.get(setting) else return true
    change.is_approved
      or not later.is_approved
      or (is_fresh and change.is_applied and later.value == change.value)
  })
}
