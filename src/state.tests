// These tests break each rule in `State.rules` on purpose. The routes never do, so nothing else
// would notice if a rule were weakened or removed.
import ./codebook { Answers, Band, Code, CodeName, Meaning, Numeric }

fn survey_of(founder: Str) -> Survey {
  Survey { title: "Farms", founder, people: Map.of_pairs([(copy founder, Role.coordinator)]) }
}

// Ann coordinates the survey "s", Fay is a partner at its site "fr", and Al is an analyst.
fn sample() -> State {
  var state = State {}, survey = survey_of("ann")
  survey.sites = Map.of_pairs([("fr", "France"), ("pl", "Poland")])
  survey.people["fay"] = :partner(Partner { site: "fr" })
  survey.people["al"] = :analyst
  state.surveys.insert("s", survey)
  add_variable(edit state, "size")
  set_code(edit state, "fr", "size", "1", :band(Band { from: 0, below: 5 }))
  state
}

// Returns the name or message of the rule that refuses this edit of the sample, if any does.
fn refusal(user_id: Str, make_edit: fn(edit State)) -> Text? {
  before = sample()
  var after = copy before, tx = saved_state.fake_tx(user_id, Moment.epoch())
  make_edit(edit after)
  saved_state.run_rules(before, after, edit tx)
  tx.broken_rule.map(rule => "{rule}")
}

fn survey_refusal(user_id: Str, make_edit: fn(edit Survey)) -> Text? {
  refusal(user_id, state => {
    _ = state.surveys.update("s", survey => make_edit(edit survey))
  })
}

test "only a coordinator changes a survey, though anyone may leave" {
  rule = "only a coordinator changes a survey, though anyone may leave"
  expect survey_refusal("ann", survey => { survey.title = "New" }) is none
  expect survey_refusal("al", survey => { _ = survey.people.swap_remove("al") }) is none
  expect survey_refusal("al", survey => { _ = survey.people.swap_remove("fay") }) == rule
  expect survey_refusal("al", survey => { survey.people["al"] = :coordinator }) == rule
  expect refusal("eve", state => state.surveys.put("s", survey_of("eve"))) == rule
}

test "a survey has at most 500 people and 50 sites" {
  expect survey_refusal("ann", survey => for i in 3..500 { survey.people["{i}"] = :analyst })
    is none
  expect survey_refusal("ann", survey => for i in 3..501 { survey.people["{i}"] = :analyst })
    is not none
  expect survey_refusal("ann", survey => for i in 2..50 { survey.sites["{i}"] = "A site" }) is none
  expect survey_refusal("ann", survey => for i in 2..51 { survey.sites["{i}"] = "A site" })
    is not none
}

test "a member founds at most 100 surveys" {
  expect refusal("ann", state => for i in 0..99 { state.surveys.insert("{i}", survey_of("ann")) })
    is none
  expect refusal("ann", state => for i in 0..100 { state.surveys.insert("{i}", survey_of("ann")) })
    is not none
}

fn add_variable(edit state: State, key: Str) {
  state.variables.put(("s", key), Private("s", Variable.numeric(Numeric {
    label: "Size",
    unit: "ha",
  })))
}

test "only a coordinator changes a variable" {
  expect refusal("ann", state => add_variable(edit state, "new")) is none
  expect refusal("fay", state => add_variable(edit state, "new"))
    == "only a coordinator changes a variable"
}

test "a survey has at most 100 variables" {
  expect refusal("ann", state => for i in 1..100 { add_variable(edit state, "{i}") }) is none
  expect refusal("ann", state => for i in 1..101 { add_variable(edit state, "{i}") }) is not none
}

// Makes this the site's only code for the variable.
fn set_code(edit state: State, site: Str, variable: Str, name: CodeName, means: Meaning) {
  codes: Codes = Map.of_pairs([(name, Code { label: none, means })])
  state.codes.put(("s", site, variable), Private("s", codes))
}

test "only those who work at a site change its codes" {
  for (user, site, is_allowed) in [
    ("fay", "fr", true),
    ("ann", "pl", true),
    ("fay", "pl", false),
    ("al", "fr", false),
    ("eve", "fr", false),
    ("ann", "xx", false),
  ] {
    broken = refusal(user, state => set_code(edit state, site, "size", "1", :missing(:refused)))
    expect broken
      == if is_allowed { none } else { some("only those who work at a site change its codes") }
  }
}

test "every code fits its variable" {
  rule = "every code fits its variable"
  expect refusal("fay", state => set_code(edit state, "fr", "size", "1", :categories(["a"])))
    == rule
  expect refusal("fay", state => set_code(edit state, "fr", "none", "1", :missing(:refused)))
    == rule
}

test "editing a variable changes no code's meaning" {
  in_acres = Private("s", Variable.numeric(Numeric { label: "Size", unit: "acres" }))
  expect refusal("ann", state => state.variables.put(("s", "size"), in_acres))
    == "editing a variable changes no code's meaning"
}

fn add_record(edit state: State, site: Str, id: Str, size: CodeName) {
  answers: Answers = Map.of_pairs([("size", size)])
  state.records.put(("s", site, id), Private("s", answers))
}

test "only those who work at a site change its records" {
  expect refusal("fay", state => add_record(edit state, "fr", "a", "1")) is none
  for (user, site) in [("fay", "pl"), ("al", "fr"), ("eve", "fr"), ("ann", "xx")] {
    expect refusal(user, state => add_record(edit state, site, "a", "1"))
      == "only those who work at a site change its records"
  }
}

test "every answer is one of its site's codes" {
  rule = "every answer is one of its site's codes"
  expect refusal("ann", state => add_record(edit state, "fr", "a", "2")) == rule
  expect refusal("ann", state => add_record(edit state, "pl", "a", "1")) == rule
}
