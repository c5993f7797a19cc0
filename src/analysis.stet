// The route that pools an analyst's selection.
import error
import url
import server/http { Request, Response, SignedIn }
import server/verbs { Verbs }
import ./access { Viewer }
import ./asides { Asides }
import ./codebook { CodeName, Codes }
import ./counting { Row, SiteRows }
import ./grouping { SelectedCode, SelectedCodes, SiteCodes }
import ./merging
import ./names { Key }
import ./pool { Report, Selected }
import ./rarity { BasisPoints }
import ./state { database, State }

pub fn add_routes(edit router: http.Router<Text>) {
  // These are enough for the heaviest pool that a survey's limits allow. See slow/heaviest.py.
  router.with(http.Options { cpu: 30s, memory: 4 << 30 }, group => {
    group.with_errors(asides.quote_aside, routes => routes.read("GET /surveys/:survey/pool", show))
  })
}

const max_variables = 10

data Selection is http.Query { site: List<Key>, variable: List<Key> }

// Everything is read from the data as it was at one moment, so the codes and the records agree.
fn show(caller: SignedIn<Text>, request: Request, survey: Str, selection: Selection) -> Response {
  database.read(request, state => {
    viewer = access.viewer_for(state, caller, survey)
    given = parameters(request)
    rare = rarity.parse_all(given.rare)
    named = asides.parse_all(given.aside)
    check_selection(state, viewer, selection)
    asides.check_all_exist(state, viewer, named)

    // A large table is encoded here too, where it doesn't hold up other requests.
    http.json_of(200, pooled(state, viewer, selection, named, rare))
  })
}

fn pooled(
  state: State,
  viewer: Viewer,
  selection: Selection,
  named: Asides,
  rare: BasisPoints,
) -> Report {
  // The report is made from the saved codes and records of just the selected sites, with only
  // named and rare codes set aside.
  claim before pool.report(selected, site_rows) {
    are_their_rows(site_rows, state, viewer.survey_id(), selection) and any saved: [Selected] {
      are_selected(saved, state, viewer.survey_id(), selection, named)
        and rarity.have_rare_set_aside(selected, saved, site_rows, rare)
    }
  }

  claim if succeeds { last pool.report returned made and identical(made, result) }

  // Saved data is valid, so the pool finds a meaning for every code and answer.
  claim if state.is_valid() {
    merging.misfit never called and grouping.unknown_answer never called
  }

  var selected = select_all(state, viewer, selection, named)
  site_rows = rows_by_site(state, viewer, selection)
  proof valid_data_is_meaningful(state, viewer.survey_id(), selection, named, selected, site_rows)
  spec saved = selected
  rarity.set_rare_aside(edit selected, site_rows, rare)
  proof rarity.setting_aside_keeps_meanings(selected, saved, site_rows, rare)
  pool.report(selected, site_rows)
}

// The values that each was given, in their order.
data Parameters { aside: List<List<u8>> = [], rare: List<List<u8>> = [] }

// This reads the query by hand, since `Selection` would ignore a mistyped name and so give the
// wrong table, and couldn't quote an `aside` that isn't UTF-8.
fn parameters(request: Request) -> Parameters {
  var given = Parameters {}
  for parameter in url.parse_query_bytes(request.target().cut('?').1 else "", :ampersand) {
    name = parameter.name.utf8_lossy()
    match name {
      "site" | "variable" => {}
      "aside" => given.aside.push(parameter.value)
      "rare" => given.rare.push(parameter.value)
      else => fail error.with_field(error.bad_request("isn't a parameter of the pool"), name)
    }
  }

  given
}

fn check_selection(state: State, viewer: Viewer, selection: Selection) {
  for (field, keys) in [("site", selection.site), ("variable", selection.variable)] {
    if keys.is_empty() or Set.of(keys).size != keys.size {
      fail error.with_field(error.bad_request("must name at least one, and none twice"), field)
    }
  }

  if selection.variable.size > max_variables {
    fail error.with_field(error.bad_request("must name at most {max_variables}"), "variable")
  }

  sites = access.survey(state, viewer).sites
  if not selection.site.all(site => sites.has(site)) {
    fail error.not_found("there's no such site")
  }
}

// It has the variable as it's saved, and the codes of each of these sites that has any.
spec fn is_saved(
  selected: Selected,
  state: State,
  survey: Str,
  sites: [Key],
  named: Asides,
) -> Bool {
  state.saved_variable(survey, selected.key) is some(variable)
    and identical(selected.variable, variable)
    and every site: Key {
      if sites.has(site) and state.saved_codes(survey, site, selected.key) is some(saved) {
        selected.codes.get(site) is some(own)
          and are_selected_codes(own, saved, site, selected.key, named)
      } else {
        not selected.codes.has(site)
      }
    }
}

// They're the saved codes, in their order, and just those that the analyst named are set aside.
spec fn are_selected_codes(
  own: SelectedCodes,
  saved: Codes,
  site: Key,
  variable: Key,
  named: Asides,
) -> Bool {
  own.keys() == saved.keys() and every name: CodeName {
    own.get(name)?.means == saved.get(name)?.means
      and if own.get(name) is some(code) {
        code.is_set_aside == asides.are_naming(named, site, variable, name)
      }
  }
}

spec fn are_selected(
  all: [Selected],
  state: State,
  survey: Str,
  selection: Selection,
  named: Asides,
) -> Bool {
  all.size == selection.variable.size and every at, each in all {
    each.key == selection.variable[at] and is_saved(each, state, survey, selection.site, named)
  }
}

spec fn are_their_rows(
  site_rows: SiteRows,
  state: State,
  survey: Str,
  selection: Selection,
) -> Bool {
  (every site: Key { site_rows.has(site) == selection.site.has(site) })
    and every site, rows in site_rows {
      any ids: [Text] {
        state.are_rows_of(survey, site, selection.variable, ids, rows)
      }
    }
}

fn select_all(state: State, viewer: Viewer, selection: Selection, named: Asides) -> List<Selected> {
  claim if succeeds {
    are_selected(result, state, viewer.survey_id(), selection, named)
  }

  selection.variable.map(key => select(state, viewer, key, selection.site, named))
}

fn select(state: State, viewer: Viewer, key: Key, sites: [Key], named: Asides) -> Selected {
  claim if succeeds {
    result.key == key and is_saved(result, state, viewer.survey_id(), sites, named)
  }

  var codes = SiteCodes()
  for site in sites {
    if access.codes(state, viewer, site, key) is some(own) {
      codes[site] = select_codes(own, site, key, named)
    }
  }

  Selected { key, variable: access.variable(state, viewer, key), codes }
}

fn select_codes(saved: Codes, site: Key, variable: Key, named: Asides) -> SelectedCodes {
  claim are_selected_codes(result, saved, site, variable, named)

  var own = SelectedCodes()
  for name, code in saved {
    own[name] = SelectedCode {
      means: code.means,
      is_set_aside: asides.is_named(named, site, variable, name),
    }
  }

  own
}

fn rows_by_site(state: State, viewer: Viewer, selection: Selection) -> SiteRows {
  claim are_their_rows(result, state, viewer.survey_id(), selection)

  var site_rows = SiteRows()
  for site in selection.site {
    site_rows[site] = state.rows_to_pool(viewer, site, selection.variable)
  }

  site_rows
}

proof fn valid_data_is_meaningful(
  state: State,
  survey: Str,
  selection: Selection,
  named: Asides,
  selected: [Selected],
  site_rows: SiteRows,
) {
  require are_selected(selected, state, survey, selection, named)
  require are_their_rows(site_rows, state, survey, selection)

  claim if state.is_valid() { pool.is_meaningful(selected, site_rows) }
}
