// The route that pools an analyst's selection.
import error
import url
import server/http { Request, Response, SignedIn }
import server/verbs { Verbs }
import ./access { Viewer }
import ./codebook { CodeName, Codes }
import ./counting { Row }
import ./grouping { SelectedCode, SelectedCodes, SiteCodes }
import ./merging
import ./names { Key }
import ./pool { Report, Selected }
import ./state { database, State }

pub fn add_routes(edit router: http.Router<Text>) {
  // These have room for the heaviest pool that a survey's limits allow. See slow/heaviest.py.
  router.with(http.Options { cpu: 30s, memory: 4 << 30 }, group => {
    group.read("GET /surveys/:survey/pool", show)
  })
}

const max_variables = 10

data Selection is http.Query { site: List<Key>, variable: List<Key> }

// Everything is read from the data as it was at one moment, so the codes and the records agree.
fn show(caller: SignedIn<Text>, request: Request, survey: Str, selection: Selection) -> Response {
  database.read(request, state => {
    viewer = access.viewer_for(state, caller, survey)
    refuse_unknown_parameters(request)
    check_selection(state, viewer, selection)

    // A large table is encoded here too, where it doesn't hold up other requests.
    http.json_of(200, pooled(state, viewer, selection))
  })
}

fn pooled(state: State, viewer: Viewer, selection: Selection) -> Report {
  // The report is made from the saved codes and records of just the selected sites.
  claim before pool.report(selected, sites) {
    are_selected(selected, state, viewer.survey_id(), selection)
      and are_their_rows(sites, state, viewer.survey_id(), selection)
  }

  claim if succeeds { last pool.report returned made and identical(made, result) }

  // Saved data is valid, so the pool finds a meaning for every code and answer.
  claim if state.is_valid() {
    merging.misfit never called and grouping.unknown_answer never called
  }

  selected = select_all(state, viewer, selection)
  sites = rows_by_site(state, viewer, selection)
  proof valid_data_is_meaningful(state, viewer.survey_id(), selection, selected, sites)
  pool.report(selected, sites)
}

// The library ignores them, and then a typo would silently give the wrong table.
fn refuse_unknown_parameters(request: Request) {
  for parameter in url.parse_query(request.target().cut('?').1 else "") {
    if parameter.name is not "site" | "variable" {
      fail error.with_field(error.bad_request("isn't a parameter of the pool"), parameter.name)
    }
  }
}

fn check_selection(state: State, viewer: Viewer, selection: Selection) {
  for (field, keys) in [("site", selection.site), ("variable", selection.variable)] {
    if keys.is_empty() or Set.of(keys).size != keys.size {
      fail error.with_field(error.bad_request("must name at least one, and none twice"), field)
    }
  }

  if selection.variable.size > max_variables {
    fail error.with_field(error.bad_request("must name at most {max_variables}"), "variable")
  }

  sites = access.survey(state, viewer).sites
  if not selection.site.all(site => sites.has(site)) {
    fail error.not_found("there's no such site")
  }
}

// It has the variable as it's saved, and the codes of each of these sites that has any.
spec fn is_saved(selected: Selected, state: State, survey: Str, sites: [Key]) -> Bool {
  state.saved_variable(survey, selected.key) is some(variable)
    and identical(selected.variable, variable)
    and every site: Key {
      if sites.has(site) and state.saved_codes(survey, site, selected.key) is some(saved) {
        selected.codes.get(site) is some(own) and are_marked(own, saved)
      } else {
        not selected.codes.has(site)
      }
    }
}

// They're the saved codes, in their order.
spec fn are_marked(own: SelectedCodes, saved: Codes) -> Bool {
  own.keys() == saved.keys() and every name: CodeName {
    own.get(name)?.means == saved.get(name)?.means and own.get(name)?.is_named != true
  }
}

spec fn are_selected(all: [Selected], state: State, survey: Str, selection: Selection) -> Bool {
  all.size == selection.variable.size and every at, each in all {
    each.key == selection.variable[at] and is_saved(each, state, survey, selection.site)
  }
}

spec fn are_their_rows(
  sites: Map<Key, List<Row>>,
  state: State,
  survey: Str,
  selection: Selection,
) -> Bool {
  (every site: Key { sites.has(site) == selection.site.has(site) }) and every site, rows in sites {
    any ids: [Text] {
      state.are_rows_of(survey, site, selection.variable, ids, rows)
    }
  }
}

fn select_all(state: State, viewer: Viewer, selection: Selection) -> List<Selected> {
  claim if succeeds { are_selected(result, state, viewer.survey_id(), selection) }

  selection.variable.map(key => select(state, viewer, key, selection.site))
}

fn select(state: State, viewer: Viewer, key: Key, sites: [Key]) -> Selected {
  claim if succeeds {
    result.key == key and is_saved(result, state, viewer.survey_id(), sites)
  }

  var codes = SiteCodes()
  for site in sites {
    if access.codes(state, viewer, site, key) is some(own) { codes[site] = mark(own) }
  }

  Selected { key, variable: access.variable(state, viewer, key), codes }
}

fn mark(saved: Codes) -> SelectedCodes {
  claim are_marked(result, saved)

  var own = SelectedCodes()
  for name, code in saved {
    own[name] = SelectedCode { means: code.means, is_named: false }
  }

  own
}

fn rows_by_site(state: State, viewer: Viewer, selection: Selection) -> Map<Key, List<Row>> {
  claim are_their_rows(result, state, viewer.survey_id(), selection)

  var sites = Map<Key, List<Row>>()
  for site in selection.site {
    sites[site] = state.rows_to_pool(viewer, site, selection.variable)
  }

  sites
}

proof fn valid_data_is_meaningful(
  state: State,
  survey: Str,
  selection: Selection,
  selected: [Selected],
  sites: Map<Key, List<Row>>,
) {
  require are_selected(selected, state, survey, selection)
  require are_their_rows(sites, state, survey, selection)

  claim if state.is_valid() { pool.is_meaningful(selected, sites) }
}
