// Loads the saved variables, codes and records that a query selects, and pools them.
part selection_promises

import ./access { Viewer }
import ./asides { Asides }
import ./codebook { CodeName, Codes }
import ./counting { SiteRows }
import ./grouping { SelectedCode, SelectedCodes, SiteCodes }
import ./merging
import ./names { Key }
import ./pool { Report, Selected }
import ./pool_query { PoolQuery }
import ./rarity
import ./state { State }

pub fn pooled(state: State, viewer: Viewer, query: PoolQuery) -> Report {
  // The report is made from the saved codes and records of just the selected sites, with only
  // named and rare codes set aside.
  claim before pool.report(selected, site_rows) {
    are_their_rows(site_rows, state, viewer.survey_id(), query) and any saved: [Selected] {
      are_selected(saved, state, viewer.survey_id(), query)
        and rarity.have_rare_set_aside(selected, saved, site_rows, query.rare)
    }
  }

  claim if succeeds { last pool.report returned made and identical(made, result) }

  // Saved data is valid, so the pool finds a meaning for every code and answer.
  claim if state.is_valid() {
    merging.misfit never called and grouping.unknown_answer never called
  }

  var selected = select_all(state, viewer, query)
  site_rows = rows_by_site(state, viewer, query)
  proof valid_data_is_meaningful(state, viewer.survey_id(), query, selected, site_rows)
  spec saved = selected
  rarity.set_rare_aside(edit selected, site_rows, query.rare)
  proof rarity.setting_aside_keeps_meanings(selected, saved, site_rows, query.rare)
  pool.report(selected, site_rows)
}

fn select_all(state: State, viewer: Viewer, query: PoolQuery) -> List<Selected> {
  claim if succeeds { are_selected(result, state, viewer.survey_id(), query) }

  query.variables.map(key => select(state, viewer, key, query.sites, query.named))
}

fn select(state: State, viewer: Viewer, key: Key, sites: [Key], named: Asides) -> Selected {
  claim if succeeds {
    result.key == key and is_saved(result, state, viewer.survey_id(), sites, named)
  }

  var codes = SiteCodes()
  for site in sites {
    if access.codes(state, viewer, site, key) is some(own) {
      codes[site] = select_codes(own, site, key, named)
    }
  }

  Selected { key, variable: access.variable(state, viewer, key), codes }
}

fn select_codes(saved: Codes, site: Key, variable: Key, named: Asides) -> SelectedCodes {
  claim are_selected_codes(result, saved, site, variable, named)

  var own = SelectedCodes()
  for name, code in saved {
    own[name] = SelectedCode {
      means: code.means,
      is_set_aside: asides.is_named(named, site, variable, name),
    }
  }

  own
}

fn rows_by_site(state: State, viewer: Viewer, query: PoolQuery) -> SiteRows {
  claim are_their_rows(result, state, viewer.survey_id(), query)

  var site_rows = SiteRows()
  for site in query.sites {
    site_rows[site] = state.rows_to_pool(viewer, site, query.variables)
  }

  site_rows
}
