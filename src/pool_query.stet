// Reads and checks the pool's query.
//
// If a request has several faults, it's refused for the first of these. pool_query.tests tries
// every pair.
// 1. A `site` or a `variable` that couldn't be a key gets 400 from the router, as it reads `Keys`.
// 2. An outsider gets 404, since `read_query` needs a `Viewer`.
// 3. `parse` gives 400 for an unknown parameter, then for `rare`, then for an `aside`, and then for
//    the number of sites or variables.
// 4. `must_exist` gives 404 for a site, then for an `aside`, and then for a variable.
import error
import json { Json }
import url
import server/http { Request, Response }
import ./access { Viewer }
import ./asides { Aside, Asides }
import ./codebook { CodeName }
import ./names { Key }
import ./rarity { BasisPoints }
import ./state { State }

// All that an analyst asks for.
pub data PoolQuery { sites: List<Key>, variables: List<Key>, named: Asides, rare: BasisPoints }

// The part that the router reads, which also lets main.tests make up requests for the route. It
// can't read the rest. It would ignore a mistyped name and so give the wrong table, and couldn't
// quote an `aside` that isn't UTF-8.
pub data Keys is http.Query { site: List<Key>, variable: List<Key> }

pub fn read_query(state: State, viewer: Viewer, request: Request, keys: Keys) -> PoolQuery {
  query = parse(request.target().cut('?').1 else "", keys)
  query.must_exist(state, viewer)
  query
}

// ### What gets 400

const max_variables = 10

fn parse(query: [u8], keys: Keys) -> PoolQuery {
  var aside_values = List<List<u8>>(), rare_values = List<List<u8>>()
  for parameter in url.parse_query_bytes(query, :ampersand) {
    name = parameter.name.utf8_lossy()
    match name {
      "site" | "variable" => {}
      "aside" => aside_values.push(parameter.value)
      "rare" => rare_values.push(parameter.value)
      else => fail malformed(name, "isn't a parameter of the pool")
    }
  }

  rare = parse_rare(rare_values)
  named = parse_asides(aside_values)
  check_sizes(keys)
  PoolQuery { sites: keys.site, variables: keys.variable, named, rare }
}

fn malformed(field: Str, why: error.Sentence) -> error.Error {
  error.with_field(error.bad_request(why), field)
}

// Leaving `rare` out is the same as 0, which sets nothing aside.
fn parse_rare(values: [List<u8>]) -> BasisPoints {
  match values {
    [] => 0
    [value] => parse_percent(value)
      else fail malformed("rare", "must be 0 to 100, with at most 2 decimal places")
    else => fail malformed("rare", "must be given at most once")
  }
}

fn parse_percent(value: [u8]) -> BasisPoints? {
  (percent, places) = value.cut('.')
  hundredths = match places {
    none => 0
    some(digits) if digits.size == 1 => 10 * try digits.parse_digits(10)
    some(digits) if digits.size == 2 => try digits.parse_digits(10)
    else => return none
  }

  BasisPoints.of(100 * (try percent.parse_digits_max(10, 100)) + hundredths)
}

expect ["0", "0.01", "0.5", "3", "007.10", "100.00"].map(text => parse_percent(text))
  == [0, 1, 50, 300, 710, 10_000]

expect [
  "",
  "3.",
  ".5",
  "+3",
  "-0",
  " 3",
  "1.-1",
  "1.2.",
  "1,5",
  "0.100",
  "101",
  "9".repeat(30),
].all(text => parse_percent(text) is none)

fn parse_asides(values: [List<u8>]) -> Asides {
  Set.of(values.map(value => {
    parse_aside(value) else fail quoting(
      error.bad_request("must be SITE:VARIABLE or SITE:VARIABLE:CODE"),
      value.utf8_lossy(),
    )
  }))
}

fn parse_aside(value: [u8]) -> Aside? {
  (site, rest) = (try value.utf8()).cut(':')
  (variable, code) = (try rest).cut(':')
  Aside {
    site: try Key.of(site),
    variable: try Key.of(variable),
    code: if code is some(name) { try CodeName.of(name) } else { none },
  }
}

expect parse_aside("uk:crop") == Aside { site: "uk", variable: "crop", code: none }
expect parse_aside("uk:crop::z: é:") == Aside { site: "uk", variable: "crop", code: ":z: é:" }

expect ["", "uk", "uk:", ":crop", "uk::z", "uk:crop:", "u k:crop"].all(
  text => parse_aside(text) is none
)

expect parse_aside("uk:crop:{"z".repeat(64)}") is not none
  and parse_aside("uk:crop:{"z".repeat(65)}") is none

fn check_sizes(keys: Keys) {
  for (field, given) in [("site", keys.site), ("variable", keys.variable)] {
    if given.is_empty() or Set.of(given).size != given.size {
      fail malformed(field, "must name at least one, and none twice")
    }
  }

  if keys.variable.size > max_variables {
    fail malformed("variable", "must name at most {max_variables}")
  }
}

// ### What gets 404

fn PoolQuery.must_exist(self, state: State, viewer: Viewer) {
  sites = access.survey(state, viewer).sites
  if not @sites.all(site => sites.has(site)) { fail error.not_found("there's no such site") }

  // Every one is checked, whether or not its site and variable are selected.
  for aside in @named {
    if not sites.has(aside.site) {
      fail quoting(error.not_found("there's no such site"), aside.text())
    }

    if not has_variable(state, viewer, aside.variable) {
      fail quoting(error.not_found("there's no such variable"), aside.text())
    }

    if aside.code is some(code)
        and not access.has_code(state, viewer, aside.site, aside.variable, code) {
      fail quoting(error.not_found("there's no such code"), aside.text())
    }
  }

  if not @variables.all(key => has_variable(state, viewer, key)) {
    fail error.not_found("there's no such variable")
  }
}

fn has_variable(state: State, viewer: Viewer, key: Str) -> Bool {
  state.variables.has((viewer.survey_id(), key))
}

// ### Quoting the `aside` that's at fault

// An error's own message is logged, so what the analyst wrote is kept beside it for `quote_aside`.
fn quoting(take failure: error.Error, written: Str) -> error.Error {
  error.with_sentence(error.with_field(failure, "aside"), `{aside}`, [("aside", written)])
}

data Refusal is Json { error: Text, message: Text, field: Text }

// Answers as `http.coded_errors` does, and adds the `aside` that's at fault to the message.
pub fn quote_aside(_request: Request, failure: error.Error) -> Response {
  some((_, [("aside", written)])) = failure.sentence() else fail failure
  refusal = Refusal {
    error: if failure.status == 404 { "not_found" } else { "bad_request" },
    message: "{failure.public_message()} (aside={written})",
    field: error.field_of(failure),
  }

  http.json(failure.status, json.encode(refusal))
}
