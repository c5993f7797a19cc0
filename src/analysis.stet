// The route that pools an analyst's selection.
import error
import server/http { Request, Response, SignedIn }
import server/verbs { Verbs }
import ./access { Viewer }
import ./codebook { Codes }
import ./counting { Row }
import ./names { Key }
import ./pool { Selected }
import ./state { database, State }

pub fn add_routes(edit router: http.Router<Text>) {
  router.with(http.Options { cpu: 30s, memory: 1 << 30 }, group => {
    group.read("GET /surveys/:survey/pool", show)
  })
}

const max_variables = 10

data Selection is http.Query { site: List<Key>, variable: List<Key> }

// Everything is read from the data as it was at one moment, so the codes and the records agree.
fn show(caller: SignedIn<Text>, request: Request, survey: Str, selection: Selection) -> Response {
  database.read(request, state => {
    viewer = access.viewer_for(state, caller, survey)
    check_selection(state, viewer, selection)
    selected = selection.variable.map(key => select(state, viewer, key, selection.site))

    var sites = Map<Key, List<Row>>()
    for site in selection.site {
      sites[site] = state.rows_to_pool(viewer, site, selection.variable)
    }

    // A large table is encoded here too, where it doesn't hold up other requests.
    http.json_of(200, pool.report(selected, sites))
  })
}

fn check_selection(state: State, viewer: Viewer, selection: Selection) {
  for (field, keys) in [("site", selection.site), ("variable", selection.variable)] {
    if keys.is_empty() or Set.of(keys).size != keys.size {
      fail error.with_field(error.bad_request("must name at least one, and none twice"), field)
    }
  }

  if selection.variable.size > max_variables {
    fail error.with_field(error.bad_request("must name at most {max_variables}"), "variable")
  }

  sites = access.survey(state, viewer).sites
  if not selection.site.all(site => sites.has(site)) {
    fail error.not_found("there's no such site")
  }
}

fn select(state: State, viewer: Viewer, key: Key, sites: [Key]) -> Selected {
  var codes = Map<Key, Codes>()
  for site in sites {
    if access.codes(state, viewer, site, key) is some(own) { codes[site] = own }
  }

  Selected { key, variable: access.variable(state, viewer, key), codes }
}
