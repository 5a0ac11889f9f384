// Tries the largest scopes on the built server: on a window that has had all of its commands, in
// the longest list of windows, and in a dismissal.
import exec
import json { Json }
import tasks
import ./built {
  Created, dismiss_tom, Listing, many, open_window, People, put_scope, register, sign_up_people,
  start, terms, Window,
}

const most_commands = 10_000
const moves = 400
const longest_page = 200
const longest_name = 80
const longest_move = 2_147_483_647

data Travel is Json { low: Int, high: Int }

fn scope_with(settings: Str) -> Text {
  axes = many(20, `{"min":-2147483648,"max":2147483647}`, longest_name)
  "\{\"settings\":{settings},\"axes\":{axes}}"
}

fn move(axis: Int) -> Text {
  action = json.object().put("type", "move").put("axis", axis.zero_pad(longest_name))
  action.put("micrometers", longest_move).finish()
}

fn main() {
  var server = start()
  People { admin, ann, tom } = sign_up_people()
  var mill = register(ann)
  window = open_window(ann, mill, terms("move"))
  mill.confirm()
  for n in 1..=moves { _ = mill.be_sent(tom, window, move(n % 20)) }
  _ = tasks.map_index(most_commands - moves, max_tasks: 8, _ => {
    tom.post_json<Created>("/windows/{window}/commands", move(0))
  })

  nines = "9".repeat(199)
  most_settings =
    scope_with(many(100, "\{\"min\":\"-{nines}\",\"max\":\"9{nines}\"}", longest_name))
  values = json.encode(List.filled(15_600, Text("a")))
  most_values = scope_with(many(1, "\{\"values\":{values}}", longest_name))
  for scope in [most_settings, most_values] {
    shown = put_scope(ann, window, scope)
    travels = shown.travel.decode<Map<Text, Travel>>()
    each_axis = Travel { low: 0, high: longest_move * (moves / 20) }
    if shown.scope.text() != scope { panic("the scope isn't shown as it was put") }
    if travels.count((_, travel) => travel == each_axis) != 20 { panic("a move is lost") }
  }

  for _ in 1..longest_page {
    _ = open_window(ann, register(ann), terms("move", most_values))
  }

  _ = exec.stop(server, :kill, 0s)
  server = start()
  listed = tom.get_json<Listing<Window>>("/windows?limit={longest_page}").items
  if listed.count(it => it.scope.text() == most_values) != longest_page { panic("a scope is lost") }
  dismiss_tom(admin)
  _ = exec.stop(server, :term, 10s)
}
