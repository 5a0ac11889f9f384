// Runs generated steps on the server and on a plain model, which is written from README.md and
// calls none of the server's code.
import json
import server/scenarios { kill, start, wait }
import ./scene { Visit, jog, read_alarms, set_feed, with_server }

with scenarios

type Floor = safe | doors_open | automatic | unattended | other_operator
type Ask = read | set | move

type Step =
  | report(Floor)
  | report_again
  | lose_report
  | wait_seven_seconds
  | confirm
  | repeat_confirmation
  | withdraw
  | ask(Ask)
  | ask_and_report(Ask)
  | approve
  | close_and_reopen
  | crash

type Steps = List<Step> where it.size <= 30

data Model {
  floor: Floor = :safe,
  silent_seconds: Int = 0,
  has_lost_report: Bool = false,
  is_confirmed: Bool = true,
  waiting: Ask? = none,
  feed: Int = 10,  // What the machine holds. Each edit adds one.
  reported_feed: Int = 10,
  agreed_feed: Int = 10,  // What it held when the window opened, or the owner last approved.
}

fn Model.allows(self, ask: Ask) -> Bool {
  @silent_seconds < 10 and match ask {
    :read => true
    :set => @floor is not :automatic | :unattended
    :move => @floor is :safe | :other_operator and @is_confirmed
  }
}

fn Model.drop_movement(edit self) {
  @is_confirmed = false
  if @waiting is some(ask) and not @allows(ask) { @waiting = none }
}

fn Model.action(self, ask: Ask) -> Text {
  match ask {
    :read => read_alarms
    :set => set_feed("{@feed + 1}")
    :move => jog
  }
}

table fields(floor: Floor) -> Str {
  :safe           => `"mode":"setup","doors":"closed","operator":"olga"`
  :doors_open     => `"mode":"setup","doors":"open","operator":"olga"`
  :automatic      => `"mode":"automatic","doors":"closed","operator":"olga"`
  :unattended     => `"mode":"setup","doors":"closed"`
  :other_operator => `"mode":"setup","doors":"closed","operator":"otto"`
}

// `prompt` is the last that the panel showed, and `answered` the last that an operator confirmed.
data Run { visit: Visit, model: Model = Model {}, prompt: Int, answered: Int }

fn Run.report(edit self, floor: Floor) {
  edit model = @model
  is_broken = floor != model.floor or model.has_lost_report
  model.floor = floor
  model.silent_seconds = 0
  model.has_lost_report = false
  model.reported_feed = model.feed
  if is_broken { model.drop_movement() }

  settings = json.object().put("feed", "{model.feed}").finish()
  answer = @visit.mill.report("{fields(floor)},\"settings\":{settings}")
  if answer.json_at("prompt") != "null" { @prompt = answer.int_at("prompt") }
  ask = model.waiting.take() else {
    expect answer.json_at("command") == "null"
    return
  }

  expect answer.json_at("command.action") == model.action(ask)
  if ask is :set { model.feed += 1 }
}

fn Run.ask(edit self, ask: Ask) {
  waits = @model.allows(ask) and @model.waiting is none
  expect @visit.ask(@model.action(ask)).text_at("status")
    == if waits { "waiting" } else { "refused" }
  if waits { @model.waiting = ask }
}

fn Run.answer(self, prompt: Int) -> Bool {
  @visit.mill.answer(prompt, if @model.floor is :other_operator { "otto" } else { "olga" }).status()
    == 204
}

fn Run.close_and_reopen(edit self) {
  _ = @visit.close()
  owed = if @model.feed == @model.agreed_feed {
    json.object()
  } else {
    json.object().put("feed", "{@model.agreed_feed}")
  }

  expect @visit.restoration().json_at("settings") == owed.finish()

  @model.feed = @model.agreed_feed
  @model.waiting = none
  @model.drop_movement()
  _ = @visit.mill.device.post("/device/windows/{@visit.window}/restored", "")
  @visit.window = @visit.mill.open("tom", "move").text_at("id")
}

fn Run.take_step(edit self, step: Step) {
  match step {
    :report(floor) => @report(floor)
    :report_again => @report(@model.floor)
    :lose_report => {
      @visit.mill.sequence += 1
      @model.has_lost_report = true
    }
    :wait_seven_seconds => {
      wait(7s)
      @model.silent_seconds += 7
      if @model.silent_seconds >= 10 { @model.drop_movement() }
    }
    :confirm => {
      @report(@model.floor)
      @model.is_confirmed = @model.floor is :safe | :other_operator
      expect @answer(@prompt) == @model.is_confirmed
      if @model.is_confirmed { @answered = @prompt }
    }
    :repeat_confirmation => { expect @answer(@answered) == @model.is_confirmed }
    :withdraw => {
      _ = @visit.mill.device.delete("/device/confirmation")
      @model.drop_movement()
    }
    :ask(ask) => @ask(ask)
    :ask_and_report(ask) => {
      @ask(ask)
      @report(@model.floor)
    }
    :approve => if @model.feed != @model.agreed_feed {
      is_in_place = @model.reported_feed == @model.feed
      expect (@visit.approve("{@model.feed}").status() == 204) == is_in_place
      if is_in_place { @model.agreed_feed = @model.feed }
    }
    :close_and_reopen => @close_and_reopen()
    :crash => {
      kill()
      start([])
    }
  }
}

fn compare_with_model(steps: [Step]) {
  with_server(() => {
    var visit = scene.visit("move")
    prompt = visit.mill.confirm()
    var run = Run { visit, prompt, answered: prompt }
    for step in steps {
      run.take_step(step)
      expect run.visit.shown().int_at("rights.size") == Ask.all.count(ask => run.model.allows(ask))
    }

    run.close_and_reopen()
  })
}

test "the server agrees with a plain model" (steps: Steps) { compare_with_model(steps) }

// Generated steps seldom keep a confirmation for long, so this tries each thing that could end one.
test "the server agrees with the model on any two steps between a move and the next report" {
  set_time_limit(120s)
  others: List<Step> = [
    :lose_report,
    :wait_seven_seconds,
    :confirm,
    :repeat_confirmation,
    :withdraw,
    :close_and_reopen,
    :crash,
  ]
  steps = Floor.all.map(floor => Step.report(floor)) + others
  compare_with_model([:ask(:move), each(steps), each(steps), :report(:safe), :repeat_confirmation])
}
