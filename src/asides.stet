// Reads and checks the `aside` parameters, which name the codes that an analyst sets aside.
import error
import json { Json }
import server/http { Request, Response }
import ./access { Viewer }
import ./codebook { CodeName }
import ./names { Key }
import ./state { State }

// With no code, it stands for all of the site's codes for the variable.
pub data Aside { site: Key, variable: Key, code: CodeName? }
pub type Asides = Set<Aside>

pub spec fn are_naming(asides: Asides, site: Key, variable: Key, code: CodeName) -> Bool {
  any aside in asides {
    aside.site == site and aside.variable == variable and (aside.code is none or aside.code == code)
  }
}

pub fn is_named(asides: Asides, site: Key, variable: Key, code: CodeName) -> Bool {
  claim result == are_naming(asides, site, variable, code)

  asides.has(Aside { site, variable, code: none }) or asides.has(Aside { site, variable, code })
}

fn parse(value: [u8]) -> Aside? {
  (site, rest) = (try value.utf8()).cut(':')
  (variable, code) = (try rest).cut(':')
  Aside {
    site: try Key.of(site),
    variable: try Key.of(variable),
    code: if code is some(name) { try CodeName.of(name) } else { none },
  }
}

expect parse("uk:crop") == Aside { site: "uk", variable: "crop", code: none }
expect parse("uk:crop::z: é:") == Aside { site: "uk", variable: "crop", code: ":z: é:" }
expect ["", "uk", "uk:", ":crop", "uk::z", "uk:crop:", "u k:crop"].all(text => parse(text) is none)
expect parse("uk:crop:{"z".repeat(64)}") is not none and parse("uk:crop:{"z".repeat(65)}") is none

fn Aside.text(self) -> Text {
  if @code is some(code) { "{@site}:{@variable}:{code}" } else { "{@site}:{@variable}" }
}

pub fn parse_all(values: [List<u8>]) -> Asides {
  Set.of(values.map(value => {
    parse(value) else fail quoting(
      error.bad_request("must be SITE:VARIABLE or SITE:VARIABLE:CODE"),
      value.utf8_lossy(),
    )
  }))
}

// Every one is checked, whether or not its site and variable are selected.
pub fn check_all_exist(state: State, viewer: Viewer, asides: Asides) {
  sites = access.survey(state, viewer).sites
  for aside in asides {
    if not sites.has(aside.site) {
      fail quoting(error.not_found("there's no such site"), aside.text())
    }

    if not state.variables.has((viewer.survey_id(), aside.variable)) {
      fail quoting(error.not_found("there's no such variable"), aside.text())
    }

    if aside.code is some(code)
        and not access.has_code(state, viewer, aside.site, aside.variable, code) {
      fail quoting(error.not_found("there's no such code"), aside.text())
    }
  }
}

// An error's own message is logged, so what the analyst wrote is kept beside it for `quote_aside`.
fn quoting(take failure: error.Error, written: Str) -> error.Error {
  error.with_sentence(error.with_field(failure, "aside"), `{aside}`, [("aside", written)])
}

data Refusal is Json { error: Text, message: Text, field: Text }

// Answers as `http.coded_errors` does, and adds the `aside` that's at fault to the message.
pub fn quote_aside(_request: Request, failure: error.Error) -> Response {
  some((_, [("aside", written)])) = failure.sentence() else fail failure
  refusal = Refusal {
    error: if failure.status == 404 { "not_found" } else { "bad_request" },
    message: "{failure.public_message()} (aside={written})",
    field: error.field_of(failure),
  }

  http.json(failure.status, json.encode(refusal))
}
