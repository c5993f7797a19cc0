// These tests break each rule in `State.rules` on purpose. The routes never do, so nothing else
// would notice if a rule were weakened or removed.

fn survey_of(founder: Str) -> Survey {
  Survey { title: "Farms", founder, people: Map.of_pairs([(copy founder, Role.coordinator)]) }
}

// Ann coordinates the survey "s".
fn sample() -> State {
  var state = State {}
  state.surveys.insert("s", survey_of("ann"))
  state
}

// Returns the name or message of the rule that refuses this edit of the sample, if any does.
fn refusal(user_id: Str, make_edit: fn(edit State)) -> Text? {
  before = sample()
  var after = copy before, tx = saved_state.fake_tx(user_id, Moment.epoch())
  make_edit(edit after)
  saved_state.run_rules(before, after, edit tx)
  tx.broken_rule.map(rule => "{rule}")
}

test "only a coordinator changes a survey" {
  expect refusal("ann", state => {
    _ = state.surveys.update("s", s => { s.title = "New" })
  }) is none

  expect refusal("eve", state => state.surveys.put("s", survey_of("eve")))
    == "only a coordinator changes a survey"
}

test "a member founds at most 100 surveys" {
  expect refusal("ann", state => for i in 0..99 { state.surveys.insert("{i}", survey_of("ann")) })
    is none
  expect refusal("ann", state => for i in 0..100 { state.surveys.insert("{i}", survey_of("ann")) })
    is not none
}
