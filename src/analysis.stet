// The route that pools an analyst's selection.
import server/http { Request, Response, SignedIn }
import server/verbs { Verbs }
import ./access { Viewer }
import ./asides { Asides }
import ./codebook { CodeName, Codes }
import ./counting { Row, SiteRows }
import ./grouping { SelectedCode, SelectedCodes, SiteCodes }
import ./merging
import ./names { Key }
import ./pool { Report, Selected }
import ./pool_query { Keys, PoolQuery }
import ./rarity
import ./state { database, State }

pub fn add_routes(edit router: http.Router<Text>) {
  // These are enough for the heaviest pool that a survey's limits allow. See slow/heaviest.py.
  router.with(http.Options { cpu: 30s, memory: 4 << 30 }, group => {
    group.with_errors(
      pool_query.quote_aside,
      routes => routes.read("GET /surveys/:survey/pool", show),
    )
  })
}

// Everything is read from the data as it was at one moment, so the codes and the records agree.
fn show(caller: SignedIn<Text>, request: Request, survey: Str, keys: Keys) -> Response {
  database.read(request, state => {
    viewer = access.viewer_for(state, caller, survey)
    query = pool_query.read_query(state, viewer, request, keys)

    // A large table is encoded here too, where it doesn't hold up other requests.
    http.json_of(200, pooled(state, viewer, query))
  })
}

fn pooled(state: State, viewer: Viewer, query: PoolQuery) -> Report {
  // The report is made from the saved codes and records of just the selected sites, with only
  // named and rare codes set aside.
  claim before pool.report(selected, site_rows) {
    are_their_rows(site_rows, state, viewer.survey_id(), query) and any saved: [Selected] {
      are_selected(saved, state, viewer.survey_id(), query)
        and rarity.have_rare_set_aside(selected, saved, site_rows, query.rare)
    }
  }

  claim if succeeds { last pool.report returned made and identical(made, result) }

  // Saved data is valid, so the pool finds a meaning for every code and answer.
  claim if state.is_valid() {
    merging.misfit never called and grouping.unknown_answer never called
  }

  var selected = select_all(state, viewer, query)
  site_rows = rows_by_site(state, viewer, query)
  proof valid_data_is_meaningful(state, viewer.survey_id(), query, selected, site_rows)
  spec saved = selected
  rarity.set_rare_aside(edit selected, site_rows, query.rare)
  proof rarity.setting_aside_keeps_meanings(selected, saved, site_rows, query.rare)
  pool.report(selected, site_rows)
}

// It has the variable as it's saved, and the codes of each of these sites that has any.
spec fn is_saved(
  selected: Selected,
  state: State,
  survey: Str,
  sites: [Key],
  named: Asides,
) -> Bool {
  state.saved_variable(survey, selected.key) is some(variable)
    and identical(selected.variable, variable)
    and every site: Key {
      if sites.has(site) and state.saved_codes(survey, site, selected.key) is some(saved) {
        selected.codes.get(site) is some(own)
          and are_selected_codes(own, saved, site, selected.key, named)
      } else {
        not selected.codes.has(site)
      }
    }
}

// They're the saved codes, in their order, and just those that the analyst named are set aside.
spec fn are_selected_codes(
  own: SelectedCodes,
  saved: Codes,
  site: Key,
  variable: Key,
  named: Asides,
) -> Bool {
  own.keys() == saved.keys() and every name: CodeName {
    own.get(name)?.means == saved.get(name)?.means
      and if own.get(name) is some(code) {
        code.is_set_aside == asides.are_naming(named, site, variable, name)
      }
  }
}

spec fn are_selected(all: [Selected], state: State, survey: Str, query: PoolQuery) -> Bool {
  all.size == query.variables.size and every at, each in all {
    each.key == query.variables[at] and is_saved(each, state, survey, query.sites, query.named)
  }
}

spec fn are_their_rows(site_rows: SiteRows, state: State, survey: Str, query: PoolQuery) -> Bool {
  (every site: Key { site_rows.has(site) == query.sites.has(site) })
    and every site, rows in site_rows {
      any ids: [Text] { state.are_rows_of(survey, site, query.variables, ids, rows) }
    }
}

fn select_all(state: State, viewer: Viewer, query: PoolQuery) -> List<Selected> {
  claim if succeeds { are_selected(result, state, viewer.survey_id(), query) }

  query.variables.map(key => select(state, viewer, key, query.sites, query.named))
}

fn select(state: State, viewer: Viewer, key: Key, sites: [Key], named: Asides) -> Selected {
  claim if succeeds {
    result.key == key and is_saved(result, state, viewer.survey_id(), sites, named)
  }

  var codes = SiteCodes()
  for site in sites {
    if access.codes(state, viewer, site, key) is some(own) {
      codes[site] = select_codes(own, site, key, named)
    }
  }

  Selected { key, variable: access.variable(state, viewer, key), codes }
}

fn select_codes(saved: Codes, site: Key, variable: Key, named: Asides) -> SelectedCodes {
  claim are_selected_codes(result, saved, site, variable, named)

  var own = SelectedCodes()
  for name, code in saved {
    own[name] = SelectedCode {
      means: code.means,
      is_set_aside: asides.is_named(named, site, variable, name),
    }
  }

  own
}

fn rows_by_site(state: State, viewer: Viewer, query: PoolQuery) -> SiteRows {
  claim are_their_rows(result, state, viewer.survey_id(), query)

  var site_rows = SiteRows()
  for site in query.sites {
    site_rows[site] = state.rows_to_pool(viewer, site, query.variables)
  }

  site_rows
}

proof fn valid_data_is_meaningful(
  state: State,
  survey: Str,
  query: PoolQuery,
  selected: [Selected],
  site_rows: SiteRows,
) {
  require are_selected(selected, state, survey, query)
  require are_their_rows(site_rows, state, survey, query)

  claim if state.is_valid() { pool.is_meaningful(selected, site_rows) }
}
