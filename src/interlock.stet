// What the service knows of a machine's conditions, and which rights those leave.
import json { Json }
import server/store
import ./rights { Level, Refusal }

const max_report_age = 10s
const max_clock_lead = 1s  // How far a machine's clock may be ahead of the service's.
pub const max_report_life = max_report_age + max_clock_lead  // From when it's accepted.

pub type Mode = automatic | manual | setup
pub type Doors = open | closed  // They're closed only if all of them are.
pub type Sequence = Int where it >= 0
pub type Badge = Text where 1 <= it.size <= 80 and not it.char_list().all(is_filler)

// What a controller may fill an empty badge slot with.
fn is_filler(c: Char) -> Bool {
  claim result == is_blank_or_control(Int(c))

  alone = "{c}"
  alone.is_blank() or alone.has_controls()
}

// Every operator is a Badge, so an empty one never attends or confirms, and any other can.
pub proof fn a_badge_names_someone(text: Text) {
  claim (Badge.of(text) is not none) == (text.size <= 80 and names_someone(text))
}

spec fn names_someone(text: Str) -> Bool {
  any n in utf8_chars(text) { not is_blank_or_control(n) }
}

spec fn is_blank_or_control(n: Int) -> Bool { is_blank_char(n) or n <= 0x1f or 0x7f <= n <= 0x9f }

pub data Conditions { mode: Mode, doors: Doors, operator: Badge? }
pub Conditions is Json { writes_null = true }

pub Conditions is store.Row {
  version = 2
  fn upgrade(take old: ConditionsV1) -> Conditions { old.upgraded() }
}

// The first release saved badges of control characters too. Those are read as nobody.
data ConditionsV1 { mode: Mode, doors: Doors, operator: Text? }
pub ConditionsV1 is store.Row

fn ConditionsV1.upgraded(self) -> Conditions {
  operator = if @operator is some(text) { Badge.of(text) } else { none }
  Conditions { mode: @mode, doors: @doors, operator }
}

// `sequence` goes up by one with each report, so that a lost one is noticed.
pub data Report { sequence: Sequence, observed_at: Moment, conditions: Conditions }

// What became of a report.
pub type Receipt = accepted | stale | ahead_of_clock | out_of_order
pub Receipt is Json

pub fn Report.stale_at(self) -> Moment { @observed_at + max_report_age }

pub fn Report.is_ahead_of(self, now: Moment) -> Bool { @observed_at - now > max_clock_lead }

pub fn Report.is_fresh(self, now: Moment) -> Bool {
  now - @observed_at < max_report_age and not @is_ahead_of(now)
}

// A report is disputed once another, which couldn't be accepted, has said something else or
// couldn't be read. It then satisfies nothing, and is only kept so that an older one can't take its
// place.
//
// A confirmation answers a numbered prompt. Anything that would drop movement rights starts a new
// one, so an answer that was given earlier is void, however late it arrives.
pub type Interlock {
  pub readonly report: Report? = none,
  pub readonly is_disputed: Bool = false,
  pub readonly prompt: Int = 0,
  pub readonly is_confirmed: Bool = false,
}
  // Nothing but a confirmation gives movement rights back.
  claim every method except [confirm] {
    if @is_confirmed { old @is_confirmed }
  }

  // Once they drop, the prompt that was answered is never the current one again.
  claim every method { @prompt >= old @prompt }
  claim every method {
    if old @is_confirmed and not @is_confirmed { @prompt > old @prompt }
  }

pub Interlock is store.Row, Equal

pub fn Interlock.new() -> Interlock { Interlock {} }

// The conditions that can be relied on at `now`.
pub fn Interlock.conditions(self, now: Moment) -> Conditions? {
  report = try @report
  if report.is_fresh(now) and not @is_disputed { report.conditions } else { none }
}

// Returns none if the machine's conditions allow work at this level.
pub fn Interlock.refusal(self, level: Level, now: Moment) -> Refusal? {
  claim (result is none) == @allows(level, now)

  conditions = @conditions(now) else return :no_fresh_report
  if level is :read { return none }
  if conditions.mode is not :setup { return :not_in_setup_mode }
  if conditions.operator is none { return :no_operator }
  if level is :settings { return none }
  if conditions.doors is not :closed { return :doors_open }
  if @is_confirmed { none } else { :not_confirmed }
}

// The rule for `refusal`, which shares no code or constant with it.
pub spec fn Interlock.allows(self, level: Level, now: Moment) -> Bool {
  report = @report else return false
  is_attended = report.conditions.mode is :setup and report.conditions.operator is not none
  report.counts_at(now) and not @is_disputed and match level {
    :read => true
    :settings => is_attended
    :move => is_attended and report.conditions.doors is :closed and @is_confirmed
  }
}

// The rule for `is_fresh`.
pub spec fn Report.counts_at(self, now: Moment) -> Bool {
  -1_000_000 <= now.micros() - @observed_at.micros() < 10_000_000
}

pub fn Interlock.drop_movement(edit self) {
  claim not @is_confirmed and @prompt > old @prompt

  @is_confirmed = false
  @prompt += 1
}

// Forgets the report, as when nothing vouches for it any more.
pub fn Interlock.forget(edit self) {
  claim @report is none and not @is_confirmed

  @drop_movement()
  @report = none
  @is_disputed = false
}

// Stops relying on the report, since the machine may have said something else.
pub fn Interlock.dispute(edit self) {
  claim every level: Level, now: Moment { not @allows(level, now) }
  claim not @is_confirmed and @prompt > old @prompt and @report == old @report

  @drop_movement()
  @is_disputed = true
}

// Forgets a report that isn't fresh, so that setting the clock back can't revive it.
pub fn Interlock.expire(edit self, now: Moment) {
  claim every level: Level { @allows(level, now) == (old self).allows(level, now) }
  claim if @report is some(kept) { kept.counts_at(now) }

  if @report is some(report) and not report.is_fresh(now) { @forget() }
}

// A report that isn't accepted can take rights away, but never gives any.
pub fn Interlock.receive(edit self, report: Report, now: Moment) -> Receipt {
  claim if result is :accepted { @report == report and @allows(:read, now) }
  claim (result is :accepted) == (old self).accepts(report, now)
  claim every level: Level {
    if result is not :accepted and @allows(level, now) { (old self).allows(level, now) }
  }

  // Whatever its date, no right rests on conditions that the last report to arrive denied.
  claim if @allows(:read, now) { @report?.conditions == report.conditions }

  // No report, and so no series of them, brings movement rights back.
  claim if @allows(:move, now) { (old self).allows(:move, now) }

  // A prompt only outlasts a report that follows a fresh one, with none lost and nothing changed.
  claim if result is :accepted {
    is_unbroken = (old self).allows(:read, now)
      and old @report is some(held)
      and held.conditions == report.conditions
      and report.sequence == held.sequence + 1

    if is_unbroken {
      @prompt == old @prompt and @is_confirmed == old @is_confirmed
    } else {
      @prompt > old @prompt and not @is_confirmed
    }
  }

  // Accepted or not, no prompt outlasts a report whose number is past that of the one that's held.
  claim if @prompt == old @prompt and @report is some(held) { report.sequence <= held.sequence }

  // A fresh report that merely arrives twice changes nothing.
  claim if old @report == report and report.counts_at(now) { self == old self }

  @expire(now)
  receipt = @receipt_for(report, now)
  if receipt is :accepted {
    if not @is_continued_by(report) { @drop_movement() }
    @report = report
    @is_disputed = false
  } else if @report is some(held) and held.conditions != report.conditions {
    @dispute()
  } else if @report is some(held) and report.sequence > held.sequence {
    @drop_movement()
  }

  receipt
}

// The report is fresh, and newer than any fresh one that's held.
pub spec fn Interlock.accepts(self, report: Report, now: Moment) -> Bool {
  report.counts_at(now)
    and not (@report is some(held)
      and held.counts_at(now)
      and held.observed_at >= report.observed_at)
}

// A report that was lost may have said that a door was open.
fn Interlock.is_continued_by(self, next: Report) -> Bool {
  held = @report else return false
  not @is_disputed and next.sequence - 1 == held.sequence and next.conditions == held.conditions
}

fn Interlock.receipt_for(self, report: Report, now: Moment) -> Receipt {
  if not report.is_fresh(now) {
    return if report.observed_at < now { :stale } else { :ahead_of_clock }
  }

  if @report is some(held) and report.observed_at <= held.observed_at { return :out_of_order }
  :accepted
}

pub type BadConfirmation = refused(Refusal) | another_operator | old_prompt

// Takes the attending operator's answer to the current prompt.
pub fn Interlock.confirm(edit self, operator: Str, prompt: Int, now: Moment) {
  claim succeeds == (old self).takes(operator, prompt, now)
  claim if succeeds { @allows(:move, now) } else { self == old self }

  if @refusal(:move, now) is some(reason) and reason is not :not_confirmed {
    fail BadConfirmation.refused(reason)
  }

  if @report?.conditions.operator != operator { fail BadConfirmation.another_operator }
  if prompt != @prompt { fail BadConfirmation.old_prompt }
  @is_confirmed = true
}

// The rule for `confirm`.
pub spec fn Interlock.takes(self, operator: Str, prompt: Int, now: Moment) -> Bool {
  prompt == @prompt
    and @allows(:settings, now)
    and @report is some(report)
    and report.conditions.doors is :closed
    and report.conditions.operator == operator
}
