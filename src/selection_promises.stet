// The terms in which the claims about loading a selection are stated, and a lemma for them.
part of selection

// It has the variable as it's saved, and the codes of each of these sites that has any.
spec fn is_saved(
  selected: Selected,
  state: State,
  survey: Str,
  sites: [Key],
  named: Asides,
) -> Bool {
  state.saved_variable(survey, selected.key) is some(variable)
    and identical(selected.variable, variable)
    and every site: Key {
      if sites.has(site) and state.saved_codes(survey, site, selected.key) is some(saved) {
        selected.codes.get(site) is some(own)
          and are_selected_codes(own, saved, site, selected.key, named)
      } else {
        not selected.codes.has(site)
      }
    }
}

// They're the saved codes, in their order, and just those that the analyst named are set aside.
spec fn are_selected_codes(
  own: SelectedCodes,
  saved: Codes,
  site: Key,
  variable: Key,
  named: Asides,
) -> Bool {
  own.keys() == saved.keys() and every name: CodeName {
    own.get(name)?.means == saved.get(name)?.means
      and if own.get(name) is some(code) {
        code.is_set_aside == asides.are_naming(named, site, variable, name)
      }
  }
}

spec fn are_selected(all: [Selected], state: State, survey: Str, query: PoolQuery) -> Bool {
  all.size == query.variables.size and every at, each in all {
    each.key == query.variables[at] and is_saved(each, state, survey, query.sites, query.named)
  }
}

spec fn are_their_rows(site_rows: SiteRows, state: State, survey: Str, query: PoolQuery) -> Bool {
  (every site: Key { site_rows.has(site) == query.sites.has(site) })
    and every site, rows in site_rows {
      any ids: [Text] { state.are_rows_of(survey, site, query.variables, ids, rows) }
    }
}

proof fn valid_data_is_meaningful(
  state: State,
  survey: Str,
  query: PoolQuery,
  selected: [Selected],
  site_rows: SiteRows,
) {
  require are_selected(selected, state, survey, query)
  require are_their_rows(site_rows, state, survey, query)

  claim if state.is_valid() { pool.is_meaningful(selected, site_rows) }
}
