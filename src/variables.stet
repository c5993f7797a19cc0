// The routes for the variables that a coordinator defines.
import error
import json { Json }
import server/http { Request, Response, SignedIn }
import server/verbs { Verbs }
import ./access { Viewer }
import ./codebook { Variable }
import ./names { Key }
import ./reserve
import ./state { database, State }

pub fn add_routes(edit router: http.Router<Text>) {
  router.read("GET /surveys/:survey/variables", list)
  router.read("GET /surveys/:survey/variables/:variable", show)
  router.write("DELETE /surveys/:survey/variables/:variable", delete)
  router.with(http.Options { max_body: 4 << 20, cpu: 2s }, group => {
    // allow(mass-assignment): a coordinator sets the whole of a variable.
    group.write("PUT /surveys/:survey/variables/:variable", put)
  })
}

data VariableList is Json { variables: Map<Text, Text> }

fn list(caller: SignedIn<Text>, request: Request, survey: Str) -> VariableList {
  database.read(request, state => {
    viewer = access.viewer_for(state, caller, survey)
    var variables = Map<Text, Text>()
    for (_, key) in state.variables.all().under(survey).keys() {
      variables[key] = access.variable(state, viewer, key).label()
    }

    VariableList { variables }
  })
}

fn show(caller: SignedIn<Text>, request: Request, survey: Str, variable: Key) -> Variable {
  database.read(
    request,
    state => access.variable(state, access.viewer_for(state, caller, survey), variable),
  )
}

fn put(
  caller: SignedIn<Text>,
  request: Request,
  survey: Str,
  variable: Key,
  new: Variable,
) -> Response {
  database.write(request, caller, (state, tx) => {
    viewer = access.writer_for(state, tx, survey)
    viewer.must_coordinate()
    if state.variables.has((survey, variable)) {
      refuse_if_codes_would_change(state, viewer, variable, new)
    }

    state.variables.put((survey, variable), viewer.own(new))
    http.empty(204)
  })
}

fn refuse_if_codes_would_change(state: State, viewer: Viewer, key: Str, new: Variable) {
  current = access.variable(state, viewer, key)
  for site, _ in access.survey(state, viewer).sites {
    codes = access.codes(state, viewer, site, key) else continue
    if codebook.first_misfit(codes, meaning => current.keeps_meaning(new, meaning)) is some(code) {
      fail error.with_field(
        error.conflict("this code would lose its meaning"),
        "sites.{site}.codes.{code}",
      )
    }
  }
}

// `State.rules` refuses this while any site has codes for the variable.
fn delete(caller: SignedIn<Text>, request: Request, survey: Str, variable: Key) -> Response {
  reserve.write_deletion(request, caller, (state, tx) => {
    viewer = access.writer_for(state, tx, survey)
    viewer.must_coordinate()
    _ = access.variable(state, viewer, variable)
    state.variables.remove((survey, variable))
  })
}
