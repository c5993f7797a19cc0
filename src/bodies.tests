// Writes the JSON that tests send to the server. It uses none of the server's own types, so a test
// would notice if their JSON changed.
import json

fn member(name: Str, value: Str) -> Text { "{json.quote(name)}:{value}" }
fn object(members: [Text]) -> Text { "\{{members.join(",")}}" }

// ### Variables

// Each category is a key and its label.
pub fn categorical(label: Str, categories: [(Str, Str)]) -> Text {
  object([
    member("kind", `"categorical"`),
    member("label", json.quote(label)),
    member("categories", object(categories.map(((key, name)) => member(key, json.quote(name))))),
  ])
}

// Each category's label is its key.
pub fn crop_variable(crops: [Str]) -> Text { categorical("Crop", crops.map(crop => (crop, crop))) }

pub const size_variable = `{"kind":"numeric","label":"Farm size","unit":"ha"}`

// ### Codes

// Each of `codes` is made by one of the functions below.
pub fn codebook(codes: [Text]) -> Text { object([member("codes", object(codes))]) }

// `means` is any JSON.
pub fn code(name: Str, means: Str, label: Str? = none) -> Text {
  var members = List<Text>()
  if label is some(text) { members.push(member("label", json.quote(text))) }
  members.push(member("means", means))
  member(name, object(members))
}

pub fn covering(name: Str, categories: [Str], label: Str? = none) -> Text {
  keys = categories.map(key => json.quote(key)).join(",")
  code(name, object([member("categories", "[{keys}]")]), label)
}

pub fn band(name: Str, from: F64? = none, below: F64? = none) -> Text {
  ends = [("from", from), ("below", below)].filter_map(((end, at)) => member(end, "{try at}"))
  code(name, object([member("band", object(ends))]))
}

pub fn missing(name: Str, reason: Str) -> Text {
  code(name, object([member("missing", json.quote(reason))]))
}

expect codebook([covering("W", ["a", "b"], label: "Blé"), band("S", from: 2.5, below: 20.0)])
  == `{"codes":{"W":{"label":"Blé","means":{"categories":["a","b"]}},`
    + `"S":{"means":{"band":{"from":2.5,"below":20}}}}}`

// ### Records

// Each of `records` is made by `record`.
pub fn batch(records: [Text]) -> Text { object([member("records", object(records))]) }

pub fn record(id: Str, crop: Str? = none, size: Str? = none, next: Str? = none) -> Text {
  answers = [("crop", crop), ("size", size), ("next", next)]
  member(id, object(answers.filter_map(((key, answer)) => member(key, json.quote(try answer)))))
}

// A batch of records that have no answers.
pub fn blanks(count: Size) -> Text { batch(List.filled_by(count, at => record("a{at}"))) }
