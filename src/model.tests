// Runs generated steps on the server and on a plain model, which is written from README.md and
// NOTES.md and calls none of the server's code.
import json
import server/scenarios { checkpoint, kill, move_clock, start, wait }
import ./scene { Visit, read_alarms, with_server }

with scenarios

type Floor = safe | doors_open | automatic | unattended | other_operator
type Setting = feed | speed
type Level = read | settings | move
type Ask = read | set(Setting) | move(Jog)
type Flaw = stale | ahead_of_clock | out_of_order

table Jog  | axis: Str | distance: Int {
  back     | "X"       | -500
  forward  | "X"       | 1_000
  still    | "X"       | 0
  sideways | "Y"       | 500
}

// A scope. Where the feed rate has a range, the speed has a list of values.
data Scope { settings: Settings, axes: Axes }
type Settings = no_settings | any_feed | limited
type Axes = no_axes | narrow | wide

data Span { axis: Text, min: Int, max: Int }

fn spans(axes: Axes) -> List<Span> {
  match axes {
    :no_axes => []
    :narrow => [Span { axis: "X", min: -500, max: 1_000 }]
    :wide => [Span { axis: "X", min: -1_000, max: 1_999 }, Span { axis: "Y", min: 0, max: 500 }]
  }
}

table settings_json(settings: Settings) -> Str {
  :no_settings => `{}`
  :any_feed    => `{"feed":{}}`
  :limited     => `{"feed":{"min":"1002","max":"2002.5"},"speed":{"values":["1001","2002"]}}`
}

fn scope_json(scope: Scope) -> Text {
  axes = spans(scope.axes).map(it => "\"{it.axis}\":\{\"min\":{it.min},\"max\":{it.max}}")
  "\{\"settings\":{settings_json(scope.settings)},\"axes\":\{{axes.join(",")}}}"
}

type Step =
  | report(Floor)
  | report_again
  | report_no_settings
  | report_badly(Flaw, Floor)
  | report_unreadably
  | lose_report
  | wait_seven_seconds
  | wait_until_nearly_over
  | set_clock_back_an_hour
  | confirm
  | repeat_confirmation
  | withdraw
  | ask(Ask)
  | ask_and_report(Ask)
  | tell_outcome(Bool)
  | put_scope(Scope)
  | ignore_next_edit
  | change_by_hand(Setting)
  | approve(Setting)
  | close
  | close_and_mark
  | reopen(Level)
  | replace_key
  | crash
  | turn_to_other_machine

type Steps = List<Step> where it.size <= 30

// The machine was told to change a setting from `held` to `value`.
data Edit { setting: Setting, held: Int, value: Int, is_approved: Bool = false }

// A move that was sent, and whether the machine has said that it succeeded or failed.
data SentMove { id: Text, jog: Jog, succeeded: Bool? = none }

// One machine and its latest window. Time passes seven seconds at a time and a window lasts a
// minute, so the milliseconds that requests take never decide anything.
data Model {
  floor: Floor = :safe,
  silent_seconds: Int = 0,
  is_disputed: Bool = false,
  has_lost_report: Bool = false,
  is_confirmed: Bool = true,
  level: Level = :move,
  seconds_left: Int = 60,
  waiting: Ask? = none,
  wanted: Int = 0,  // The value in the waiting command, if it's an edit.
  obeys: Bool = true,
  held: [Int; 2] = [10, 20],
  reported: [Int; 2]? = none,  // What the last accepted report listed.
  edits: List<Edit> = [],
  seconds_under_way: Int = 0,  // How long the last edit may still take to start.
  is_marked: Bool = false,
  scope: Scope? = none,
  moves: List<SentMove> = [],
}

fn Model.is_open(self) -> Bool { @seconds_left > 0 }

fn Model.rights(self) -> List<Level> {
  if not @is_open() or @silent_seconds >= 10 or @is_disputed { return [] }
  if @level is :read or @floor is :automatic | :unattended { return [:read] }
  if @level is :settings or @floor is :doors_open or not @is_confirmed { return [:read, :settings] }
  [:read, :settings, :move]
}

table needs(ask: Ask) -> Level {
  :read    => :read
  :set(_)  => :settings
  :move(_) => :move
}

fn Model.travel(self, axis: Str) -> (Int, Int) {
  moves = @moves.filter(move => move.jog.axis == axis)
  low = moves.filter(move => move.succeeded == true or move.jog.distance < 0)
  high = moves.filter(move => move.succeeded == true or move.jog.distance > 0)
  (low.sum(move => move.jog.distance), high.sum(move => move.jog.distance))
}

// Why the scope refuses the command, if it does. `value` is an edit's.
fn Model.objection(self, ask: Ask, value: Int) -> Text? {
  scope = try @scope
  fits = match (ask, scope.settings) {
    (:read, _) | (:set(:feed), :any_feed) => true
    (:set(:feed), :limited) => 1_002 <= value <= 2_002
    (:set(:speed), :limited) => value is 1_001 | 2_002
    (:set(_), _) => return "outside_scope"
    (:move(jog), _) => {
      named = spans(scope.axes)
      span = named.first_where(it => it.axis == jog.axis) else return "outside_scope"
      (low, high) = @travel(jog.axis)
      is_too_high = jog.distance > 0 and high + jog.distance > span.max
      is_too_low = jog.distance < 0 and low + jog.distance < span.min
      not is_too_high and not is_too_low
    }
  }

  if fits { none } else { "outside_range" }
}

fn Model.drop_movement(edit self) {
  @is_confirmed = false
  if @waiting is some(ask) and not @rights().has(needs(ask)) { @waiting = none }
}

// For each setting, what the machine held before the first edit that follows any approved one.
fn Model.originals(self) -> Map<Text, Text> {
  var originals = Map<Text, Text>()
  for setting in Setting.all {
    for done in reverse @edits.filter(done => done.setting == setting) {
      if done.is_approved { break }
      originals[setting.name] = "{done.held}"
    }
  }

  originals
}

fn Model.has_outstanding_list(self) -> Bool {
  not @is_open() and not @is_marked and not @originals().is_empty()
}

fn action(ask: Ask, value: Int) -> Text {
  match ask {
    :read => read_alarms
    :set(setting) =>
      json.object().put("type", "set").put("setting", setting.name).put("value", "{value}").finish()
    :move(jog) => json.object()
      .put("type", "move")
      .put("axis", jog.axis)
      .put("micrometers", jog.distance)
      .finish()
  }
}

table fields(floor: Floor) -> Str {
  :safe           => `"mode":"setup","doors":"closed","operator":"olga"`
  :doors_open     => `"mode":"setup","doors":"open","operator":"olga"`
  :automatic      => `"mode":"automatic","doors":"closed","operator":"olga"`
  :unattended     => `"mode":"setup","doors":"closed"`
  :other_operator => `"mode":"setup","doors":"closed","operator":"otto"`
}

// `prompt` is the last that the panel showed, and `answered` the last that an operator confirmed.
// `reported_at` is just before the last accepted report, in milliseconds.
data Run {
  visit: Visit,
  model: Model = Model {},
  prompt: Int,
  answered: Int,
  reported_at: Int,
  last_value: Int,
}

// No two values are alike, even on different machines.
fn Run.new_value(edit self) -> Int {
  @last_value += 1
  @last_value
}

fn Run.settings(self) -> Text {
  held = Map.of(Setting.all, setting => (Text(setting.name), "{@model.held[Int(setting)]}"))
  "\"settings\":{json.encode(held)}"
}

fn Run.report(edit self, floor: Floor, has_settings: Bool = true) {
  settings = if has_settings { ",{@settings()}" } else { "" }
  edit model = @model
  is_broken = floor != model.floor or model.has_lost_report
  model.floor = floor
  model.silent_seconds = 0
  model.is_disputed = false
  model.has_lost_report = false
  model.seconds_under_way = 0
  model.reported = if has_settings { some(model.held) } else { none }
  if is_broken { model.drop_movement() }
  if not has_settings and model.waiting is some(:set(_)) { model.waiting = none }

  @reported_at = checkpoint().at
  answer = @visit.mill.report("{fields(floor)}{settings}")
  expect answer.text_at("receipt") == "accepted"
  if answer.json_at("prompt") != "null" { @prompt = answer.int_at("prompt") }
  if not model.has_outstanding_list() {
    expect answer.json_at("restoration") == "null"
  } else {
    expect json.try_decode<Map<Text, Text>>(answer.json_at("restoration.settings"))
      == model.originals()
  }

  ask = model.waiting.take() else {
    expect answer.json_at("command") == "null"
    return
  }

  expect answer.json_at("command.action") == action(ask, model.wanted)
  if ask is :move(jog) {
    model.moves.push(SentMove { id: answer.text_at("command.id"), jog })
  }

  if ask is :set(setting) {
    model.edits.push(Edit { setting, held: model.held[Int(setting)], value: model.wanted })
    if model.obeys { model.held[Int(setting)] = model.wanted }
    model.obeys = true
    model.seconds_under_way = min(10, model.seconds_left)
  }
}

// This and the next use no new sequence number, so only a lost report's gap drops movement in their
// place.
fn Run.report_badly(edit self, flaw: Flaw, floor: Floor) {
  if flaw is :out_of_order and @model.silent_seconds >= 10 { return }
  age = match flaw {
    :stale => 1m
    :ahead_of_clock => -1m
    :out_of_order => Duration.from_ms(checkpoint().at - @reported_at)
  }

  body = @visit.mill.report_body("{fields(floor)},{@settings()}", age)
  answer = @visit.mill.deliver(body)
  expect answer.text_at("receipt") == flaw.name and answer.json_at("command") == "null"
  if floor != @model.floor { @dispute() }
  if @model.has_lost_report { @model.drop_movement() }
}

fn Run.report_unreadably(edit self) {
  body = @visit.mill.report_body(`"mode":"setup","doors":"ajar","operator":"olga"`)
  expect @visit.mill.deliver(body).status() == 400
  @dispute()
}

fn Run.dispute(edit self) {
  @model.is_disputed = true
  @model.drop_movement()
}

fn Run.ask(edit self, ask: Ask) {
  value = @new_value()
  objection = @model.objection(ask, value)
  waits = @model.rights().has(needs(ask)) and @model.waiting is none and objection is none
  asked = @visit.ask(action(ask, value))
  expect asked.text_at("status") == if waits { "waiting" } else { "refused" }
  if objection is some(reason) and @model.is_open() and Int(needs(ask)) <= Int(@model.level) {
    expect asked.text_at("reason") == reason
  }

  if waits {
    @model.waiting = ask
    @model.wanted = value
  }
}

// This is about the oldest move that has no outcome.
fn Run.tell_outcome(edit self, succeeded: Bool) {
  edit move = @model.moves.first_where(move => move.succeeded is none) else return
  move.succeeded = succeeded
  body = json.object().put("succeeded", succeeded).finish()
  expect @visit.mill.device.put("/device/commands/{move.id}/outcome", body).status() == 204
}

fn Run.put_scope(edit self, scope: Scope) {
  edit model = @model
  expect @visit.put_scope(scope_json(scope)).status() == if model.is_open() { 200 } else { 409 }
  if not model.is_open() { return }
  if model.scope?.axes != scope.axes { model.drop_movement() }
  model.scope = scope
  if model.waiting is some(ask) and model.objection(ask, model.wanted) is not none {
    model.waiting = none
  }
}

fn Run.answer(self, prompt: Int) -> Bool {
  @visit.mill.answer(prompt, if @model.floor is :other_operator { "otto" } else { "olga" }).status()
    == 204
}

fn Run.confirm(edit self) {
  @report(@model.floor)
  @model.is_confirmed =
    @model.is_open() and @model.level is :move and @model.floor is :safe | :other_operator
  expect @answer(@prompt) == @model.is_confirmed
  if @model.is_confirmed { @answered = @prompt }
}

fn Run.approve(edit self, setting: Setting) {
  latest = @model.edits.find_last_where(done => done.setting == setting) else return
  value = @model.edits[latest].value
  counts = (@model.is_open() or @model.has_outstanding_list())
    and @model.silent_seconds < 10
    and not @model.is_disputed
    and @model.reported is some(listed)
    and listed[Int(setting)] == value

  body = json.object().put("setting", setting.name).put("value", "{value}").finish()
  expect @visit.mill.owner.post("/windows/{@visit.window}/approvals", body).status()
    == if counts { 204 } else { 409 }
  if counts { @model.edits[latest].is_approved = true }
}

fn Run.close(edit self) {
  expect @visit.close().text_at("limited_by") == "window_closed"
  @model.seconds_left = 0
  @model.drop_movement()
  expect json.try_decode<Map<Text, Text>>(@visit.restoration().json_at("settings"))
    == @model.originals()
}

fn Run.close_and_mark(edit self) {
  @close()
  counts = @model.seconds_under_way <= 0
  expect @visit.mark_restored().status() == if counts { 204 } else { 409 }
  if counts { @model.is_marked = true }
}

fn Run.open(self, level: Level) -> scenarios.Reply {
  @visit.mill.open("tom", level.name, minutes: 1)
}

fn Run.reopen(edit self, level: Level) {
  @close()
  originals = @model.originals()
  if @model.has_outstanding_list() {
    expect @open(level).text_at("error") == "not_restored"
    for setting in Setting.all {
      if originals.get(setting.name)?.to_int() is some(value) { @model.held[Int(setting)] = value }
    }

    _ = @visit.mill.device.post("/device/windows/{@visit.window}/restored", "")
  }

  @visit.window = @open(level).text_at("id")
  @model = Model {
    ..@model,
    level,
    seconds_left: 60,
    edits: [],
    seconds_under_way: 0,
    is_marked: false,
    scope: none,
    moves: [],
  }
}

fn Run.replace_key(edit self) {
  replaced = @visit.mill.owner.post("/machines/{@visit.mill.id}/key", "")
  body = @visit.mill.report_body(fields(:safe))
  expect @visit.mill.deliver(body).status() == 401
  @visit.mill.device = scene.device_with(replaced)
  @model.silent_seconds = 10
  @model.drop_movement()
}

// Ann has two machines, and Tom has a window on each. The steps are about `here`.
data Factory { here: Run, other: Run }

fn Factory.wait_seven_seconds(edit self) {
  wait(7s)
  @here.model.pass_seven_seconds()
  @other.model.pass_seven_seconds()
}

// The window and the last report are now ahead of the clock, and the machine goes on reporting.
fn Run.go_back_an_hour(edit self) {
  @model.seconds_left = 0
  @model.drop_movement()
  @report(@model.floor)
}

fn Model.pass_seven_seconds(edit self) {
  @silent_seconds += 7
  @seconds_left -= 7
  @seconds_under_way -= 7
  if @silent_seconds >= 10 or not @is_open() { @drop_movement() }
}

fn Factory.take_step(edit self, step: Step) {
  match step {
    :report(floor) => @here.report(floor)
    :report_again => @here.report(@here.model.floor)
    :report_no_settings => @here.report(@here.model.floor, has_settings: false)
    :report_badly(flaw, floor) => @here.report_badly(flaw, floor)
    :report_unreadably => @here.report_unreadably()
    :lose_report => {
      @here.visit.mill.sequence += 1
      @here.model.has_lost_report = true
    }
    :wait_seven_seconds => @wait_seven_seconds()
    :wait_until_nearly_over => while @here.model.seconds_left > 7 { @wait_seven_seconds() }
    :set_clock_back_an_hour => {
      move_clock(-1h)
      @here.go_back_an_hour()
      @other.go_back_an_hour()
    }
    :confirm => @here.confirm()
    :repeat_confirmation => {
      expect @here.answer(@here.answered) == @here.model.is_confirmed
    }
    :withdraw => {
      _ = @here.visit.mill.device.delete("/device/confirmation")
      @here.model.drop_movement()
    }
    :ask(ask) => @here.ask(ask)
    :ask_and_report(ask) => {
      @here.ask(ask)
      @here.report(@here.model.floor)
    }
    :tell_outcome(succeeded) => @here.tell_outcome(succeeded)
    :put_scope(scope) => @here.put_scope(scope)
    :ignore_next_edit => @here.model.obeys = false
    :change_by_hand(setting) => {
      value = @here.new_value()
      @here.model.held[Int(setting)] = value
    }
    :approve(setting) => @here.approve(setting)
    :close => @here.close()
    :close_and_mark => @here.close_and_mark()
    :reopen(level) => @here.reopen(level)
    :replace_key => @here.replace_key()
    :crash => {
      kill()
      start([])
    }
    :turn_to_other_machine => swap(edit @here, edit @other)
  }
}

// The machine has a window for moving, and its operator has confirmed.
fn start_run(
  owner: scenarios.TestClient,
  technician: scenarios.TestClient,
  last_value: Int,
) -> Run {
  var mill = scene.register(owner)
  window = mill.open("tom", "move", minutes: 1).text_at("id")
  reported_at = checkpoint().at
  prompt = mill.confirm()
  Run {
    visit: Visit { mill, technician, window },
    prompt,
    answered: prompt,
    reported_at,
    last_value,
  }
}

fn Run.compare_window(self) {
  shown = @visit.shown()
  expect shown.json_at("rights") == json.encode(@model.rights().map(level => level.name))
  expect shown.json_at("scope") == (@model.scope.map(scope => scope_json(scope)) else "null")
  for span in spans(@model.scope?.axes else :no_axes) {
    at = "travel.{span.axis}"
    expect (shown.int_at("{at}.low"), shown.int_at("{at}.high")) == @model.travel(span.axis)
  }
}

fn compare_with_model(steps: [Step]) {
  with_server(() => {
    (ann, tom) = (scene.admit("ann"), scene.appoint("tom"))
    var factory = Factory { here: start_run(ann, tom, 1_000), other: start_run(ann, tom, 2_000) }
    for step in steps {
      factory.take_step(step)
      factory.here.compare_window()
      factory.other.compare_window()
    }

    factory.here.reopen(:move)
    factory.other.reopen(:move)
  })
}

test "the server agrees with a plain model" (steps: Steps) { compare_with_model(steps) }

const interruptions: List<Step> = Floor.all.map(floor => Step.report(floor)) + [
  :report_badly(:out_of_order, :safe),
  :report_badly(:stale, :doors_open),
  :report_unreadably,
  :lose_report,
  :wait_seven_seconds,
  :set_clock_back_an_hour,
  :confirm,
  :repeat_confirmation,
  :withdraw,
  :put_scope(Scope { settings: :any_feed, axes: :narrow }),
  :reopen(:move),
  :replace_key,
  :crash,
  :turn_to_other_machine,
]

// Generated steps seldom keep a confirmation for long, so this tries each thing that could end one.
test "the server agrees with the model on any two steps between a move and the next report" {
  set_time_limit(120s)
  compare_with_model([
    :ask(:move(:back)),
    each(interruptions),
    each(interruptions),
    :report(:safe),
    :repeat_confirmation,
  ])
}

test "the server agrees with the model when a window runs out under a waiting command" {
  compare_with_model([
    :ask_and_report(:set(:speed)),
    :wait_until_nearly_over,
    :confirm,
    :ask(each(Ask.read, :set(:feed), :move(:back))),
    :wait_seven_seconds,
    each(Step.report_again, :approve(:speed), :repeat_confirmation, :crash, :reopen(:move)),
    :report_again,
  ])
}

// Nor do they often edit one setting several times, with an approval in between.
test "the server agrees with the model on any two steps around the approval of an edit" {
  set_time_limit(120s)
  steps: List<Step> = [
    :ask_and_report(:set(:feed)),
    :ask_and_report(:set(:speed)),
    :ask(:set(:feed)),
    :report_again,
    :report_no_settings,
    :report_badly(:out_of_order, :safe),
    :report_unreadably,
    :wait_seven_seconds,
    :change_by_hand(:feed),
    :approve(:feed),
    :turn_to_other_machine,
  ]

  compare_with_model([
    each(Step.report_again, :ignore_next_edit),
    :ask_and_report(:set(:feed)),
    each(steps),
    each(steps),
    :approve(:feed),
    :ask_and_report(:set(:feed)),
  ])
}

// Nor do they often approve an edit once its window has closed.
test "the server agrees with the model on any two steps between a closing and an approval" {
  set_time_limit(120s)
  steps: List<Step> = [
    :report_again,
    :report_no_settings,
    :report_unreadably,
    :wait_seven_seconds,
    :change_by_hand(:feed),
    :approve(:feed),
    :approve(:speed),
    :close_and_mark,
    :replace_key,
    :crash,
    :turn_to_other_machine,
  ]

  compare_with_model([
    :ask_and_report(:set(:feed)),
    :ask_and_report(:set(:speed)),
    :close,
    each(steps),
    each(steps),
    :approve(:feed),
    :report_again,
    :approve(:speed),
    :report_again,
  ])
}

// Nor do they often mark a list just after an edit has left.
test "the server agrees with the model on any two steps between an edit and the owner's mark" {
  set_time_limit(120s)
  steps: List<Step> = [
    :report_again,
    :report_badly(:stale, :doors_open),
    :report_unreadably,
    :ask_and_report(:set(:speed)),
    :wait_seven_seconds,
    :close,
    :reopen(:move),
    :replace_key,
    :crash,
    :turn_to_other_machine,
  ]

  compare_with_model([:ask_and_report(:set(:feed)), each(steps), each(steps), :close_and_mark])
}

// Nor do they often move an axis up to its limit.
test "the server agrees with the model on any two steps between moves in a scope" {
  set_time_limit(120s)
  steps: List<Step> = Jog.all.map(jog => Step.ask_and_report(:move(jog))) + [
    :ask(:move(:forward)),
    :ask(:set(:speed)),
    :tell_outcome(true),
    :tell_outcome(false),
    :put_scope(Scope { settings: :any_feed, axes: :wide }),
    :put_scope(Scope { settings: :limited, axes: :narrow }),
    :crash,
  ]

  compare_with_model([
    :ask_and_report(:move(:back)),
    :put_scope(Scope { settings: :limited, axes: :wide }),
    :confirm,
    each(steps),
    each(steps),
    :confirm,
    :ask_and_report(:move(:forward)),
    :ask_and_report(:move(:back)),
    :ask_and_report(:set(:feed)),
  ])
}
