import ./command { Move, SetSetting }

fn is_scope(text: Str) -> Bool { json.try_decode<Scope>(text) is not none }

fn with_feed(choice: Str) -> Text { `{"settings":{"feed":#}}`.replace("#", choice) }
fn with_x(reach: Str) -> Text { `{"axes":{"X":#}}`.replace("#", reach) }

test "a setting has two bounds in order, some values, or neither" {
  good = each(`{}`, `{"values":[""]}`, `{"min":"9.5","max":"10"}`, `{"min":"0.0","max":"-0"}`)
  expect is_scope(with_feed(good))

  for bad in [
    `{"min":"1"}`,
    `{"max":"1"}`,
    `{"min":"-1","max":"-2"}`,
    `{"min":"1","max":"1e2"}`,
    `{"min":1,"max":2}`,
    `{"values":[]}`,
    `{"values":["1"],"min":"1"}`,
    `{"values":["1"],"max":"1"}`,
    `{"values":null}`,
    `{"min":null,"max":null}`,
    `null`,
  ] {
    expect not is_scope(with_feed(bad))
  }
}

test "an axis's range includes 0, and its ends are distances" {
  expect is_scope(with_x(each(`{"min":0,"max":0}`, `{"min":-2147483648,"max":2147483647}`)))

  for bad in [
    `{"min":1,"max":5}`,
    `{"min":-5,"max":-1}`,
    `{"min":5,"max":-5}`,
    `{"min":-2147483649,"max":0}`,
    `{"min":0,"max":2147483648}`,
    `{"max":5}`,
    `{}`,
  ] {
    expect not is_scope(with_x(bad))
  }
}

test "a bound is itself allowed, and what's just past it isn't" {
  scope = json.decode<Scope>(with_feed(`{"min":"-1.5","max":"0"}`))
  (value, refusal) = each(
    ("-1.51", some(Refusal.outside_range)),
    ("-1.50", none),
    ("-0", none),
    ("0.01", some(Refusal.outside_range)),
  )

  expect scope.refusal(:set(SetSetting { setting: "feed", value }), Map()) == refusal
}

test "a move is judged by the end of the travel and the limit that it heads for" {
  scope = json.decode<Scope>(with_x(`{"min":-10,"max":20}`))
  (low, high, shortest, longest) =
    each((0, 0, -10, 20), (-4, 15, -6, 5), (30, 30, -40, 0), (-30, -30, 0, 50), (-30, 30, 0, 0))

  travel = Map.of_pairs([(Name("X"), Travel { low, high })])
  for distance in -60..=60 {
    refusal = scope.refusal(:move(Move { axis: "X", micrometers: i32(distance) }), travel)
    expect refusal == if shortest <= distance <= longest { none } else { :outside_range }
  }
}

test "a move widens the travel until it has succeeded" {
  var travel = Travel {}
  travel.note_sent(15)
  travel.note_sent(-4)
  expect travel == Travel { low: -4, high: 15 }
  travel.note_success(15)
  expect travel == Travel { low: 11, high: 15 }
  travel.note_success(-4)
  expect travel == Travel { low: 11, high: 11 }
}
