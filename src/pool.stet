// Pools the selected sites' records into one table.
import json { Json }
import ./bounds
import ./code_costs { CodeCost }
import ./codebook { Meaning, Variable }
import ./counting {
  Cell, Row, SiteCounts, SiteRows, belongs_on, count_on_line, place_records, site_count, total_at,
  total_on_line,
}
import ./costs { Cost, Total }
import ./grouping { Category, Grouping, Missing, Place, SiteCodes }
import ./merging
import ./names { Key }
import ./promises { divides_no_code, extents, is_finest, list_their_codes }
import ./tallies { tally }
import ./usage { ByCode, Usage }

pub data Selected { key: Key, variable: Variable, codes: SiteCodes }

pub data Report is Json {
  records: Int,
  by_site: Map<Key, Int>,
  variables: List<Summary>,
  table: List<Line>,
  costs: List<Total>,
  costliest: List<Key>,
}

// `counts` has the number of records in each of `categories`, and `counts_at_most` adds those set
// aside that could belong there.
pub data Summary is Json {
  variable: Key,
  label: Text,
  categories: List<Category>,
  counts: List<Int>,
  counts_at_most: List<Int>,
  missing: Map<Text, Int>,
  set_aside: ByCode,
  costs: List<Cost>,
  code_costs: List<CodeCost>,
  merging_codes: Int,
}

// The table has a line for each combination of answers that some record gives.
pub data Line is Json { answers: Cell, records: Int, by_site: Map<Key, Int> }

pub fn report(selected: [Selected], site_rows: SiteRows) -> Report {
  claim result.records == site_rows.values().sum(rows => rows.size)
  claim result.table.sum(line => line.records) == result.records
  claim every site: Key { result.by_site.get(site) == site_rows.get(site)?.size }

  // Each variable's categories keep the promises about its sites' codes.
  claim result.variables.size == selected.size and every at, each in selected {
    result.variables[at].variable == each.key and suit(result.variables[at].categories, each)
  }

  // Each line counts just the records that belong on it, in all and for each site.
  claim every line in result.table {
    line.records > 0
      and line.records == total_on_line(
        pooled_in(result.variables),
        selected,
        site_rows.entry_list(),
        line.answers,
      )
  }

  claim every line in result.table {
    every site: Key {
      (line.by_site.get(site) else 0) == count_on_line(
        pooled_in(result.variables),
        selected,
        site,
        site_rows.get(site) else [],
        line.answers,
      )
    }
  }

  // Every record belongs on a line, and no two lines have the same answers.
  claim every site, rows in site_rows {
    every row in rows {
      any line in result.table {
        belongs_on(pooled_in(result.variables), selected, site, row, line.answers)
      }
    }
  }

  claim result.table.all_distinct(line => line.answers)

  // Each category, and each kind of missing answer, counts just the records that land there.
  claim result.variables.size == selected.size and every at, summary in result.variables {
    has_counts(summary, selected[at].codes, site_rows.entry_list(), at)
  }

  // Each variable lists just the codes that are set aside, each with its number of records.
  claim result.variables.size == selected.size and every at, summary in result.variables {
    usage.lists_set_aside(summary.set_aside, selected[at].codes, site_rows, at)
  }

  // A category's bound adds just the records set aside whose codes overlap it.
  claim result.variables.size == selected.size and every at, summary in result.variables {
    has_bounds(summary, selected[at].codes, site_rows, at)
  }

  // Each site's cost for a variable is exact, for the grouping that the reply shows.
  claim result.variables.size == selected.size and every at, summary in result.variables {
    any grouping: Grouping { has_costs(summary, selected[at], grouping) }
  }

  // The costliest sites are named by their costs over all the variables.
  claim costs.add_up(result.costs, site_rows.keys(), result.variables.flat_map(each => each.costs))
  claim costs.are_costliest(result.costliest, result.costs)

  // No selection of valid data is refused for a code or an answer that has no meaning.
  claim if is_meaningful(selected, site_rows) {
    merging.misfit never called and grouping.unknown_answer never called
  }

  groupings = selected.map(each => Grouping(each.variable, each.codes))
  spec pooled = groupings.map(grouping => extents(grouping.categories))
  (cells, site_counts) = place_records(groupings, proof_only(selected), site_rows)

  // This step keeps the search for the counts short.
  prove every at, grouping in groupings {
    are_places_of(
      cells.map(cell => cell[at]),
      grouping,
      selected[at].codes,
      site_rows.entry_list(),
      at,
    )
  }

  variables = List.filled_by(
    selected.size,
    at => summarize(selected[at], groupings[at], cells.map(cell => cell[at]), Usage(site_rows, at)),
  )
  prove identical(pooled_in(variables), pooled)
  prove every at, summary in variables { has_costs(summary, selected[at], groupings[at]) }

  totals = costs.totals(site_rows.keys(), variables.flat_map(summary => summary.costs))
  Report {
    records: cells.size,
    by_site: Map.of_pairs(site_rows.map((site, rows) => (site, Int(rows.size)))),
    variables,
    table: tabulate(cells, site_counts),
    costs: totals,
    costliest: costs.costliest(totals),
  }
}

// Each code fits its variable, and each answer is one of its site's codes.
pub spec fn is_meaningful(selected: [Selected], site_rows: SiteRows) -> Bool {
  (every each in selected { promises.codes_fit(each.variable, each.codes) })
    and every site, rows in site_rows {
      every row in rows { counting.has_known_answers(selected, site, row) }
    }
}

spec fn pooled_in(variables: [Summary]) -> [[Meaning]] {
  variables.map(summary => extents(summary.categories))
}

spec fn suit(categories: [Category], selected: Selected) -> Bool {
  divides_no_code(extents(categories), selected.variable, selected.codes)
    and is_finest(extents(categories), selected.variable, selected.codes)
    and list_their_codes(categories, selected.codes)
}

spec fn has_counts(
  summary: Summary,
  codes: SiteCodes,
  site_rows: [MapEntry<Key, List<Row>>],
  at: Int,
) -> Bool {
  summary.counts.size == summary.categories.size
    and (every position, count in summary.counts {
      count == total_at(extents(summary.categories), codes, site_rows, at, :category(position))
    })
    and every kind: Missing {
      summary.missing.get(kind.name) is some(count)
        and count == total_at(extents(summary.categories), codes, site_rows, at, :missing(kind))
    }
}

spec fn has_bounds(summary: Summary, codes: SiteCodes, site_rows: SiteRows, at: Int) -> Bool {
  summary.counts.size == summary.categories.size
    and summary.counts_at_most.size == summary.categories.size
    and every position, most in summary.counts_at_most {
      most
        == summary.counts[position]
          + bounds.total_could_join(extents(summary.categories)[position], codes, site_rows, at)
    }
}

spec fn has_costs(summary: Summary, selected: Selected, grouping: Grouping) -> Bool {
  identical(summary.categories, grouping.categories)
    and grouping.has_codes_of(selected.variable, selected.codes)
    and costs.are_exact(summary.costs, grouping, selected.codes.keys())
}

fn tabulate(cells: [Cell], site_counts: SiteCounts) -> List<Line> {
  claim result.sum(line => line.records) == cells.size
  claim every line in result {
    line.records > 0 and line.records == cells.count(cell => cell == line.answers)
  }

  claim every line in result {
    every site: Key {
      (line.by_site.get(site) else 0) == site_count(site_counts, line.answers, site)
    }
  }

  claim every cell in cells {
    any line in result { line.answers == cell }
  }

  claim result.all_distinct(line => line.answers)

  var lines = tally(cells).map((cell, records) => {
    Line {
      answers: cell,
      records,
      by_site: site_counts.get(cell) else panic("a cell comes from a site"),
    }
  })

  lines.sort_with((a, b) => is_before(a.answers, b.answers))
  lines
}

fn is_before(a: Cell, b: Cell) -> Bool {
  for at, place in a {
    if place != b[at] { return place.rank() < b[at].rank() }
  }

  false
}

// `places` has each place as often as the records land there.
spec fn are_places_of(
  places: [Place],
  grouping: Grouping,
  codes: SiteCodes,
  site_rows: [MapEntry<Key, List<Row>>],
  at: Int,
) -> Bool {
  every place: Place {
    places.count(each => each == place)
      == total_at(extents(grouping.categories), codes, site_rows, at, place)
  }
}

fn summarize(selected: Selected, grouping: Grouping, places: [Place], used: Usage) -> Summary {
  claim result.variable == selected.key and identical(result.categories, grouping.categories)
  claim costs.are_exact(result.costs, grouping, selected.codes.keys())
  claim usage.lists_set_aside(result.set_aside, selected.codes, used.site_rows, used.at)
  claim has_bounds(result, selected.codes, used.site_rows, used.at)
  claim if are_places_of(places, grouping, selected.codes, used.site_rows.entry_list(), used.at) {
    has_counts(result, selected.codes, used.site_rows.entry_list(), used.at)
  }

  tallied = tally(places)
  counts = List.filled_by(grouping.categories.size, at => tallied.get(:category(at)) else 0)
  margins = bounds.margins(grouping, selected.codes, used)
  merging_codes = code_costs.of_merging_codes(grouping, used)
  Summary {
    variable: selected.key,
    label: selected.variable.label(),
    categories: grouping.categories,
    counts_at_most: List.filled_by(counts.size, at => counts[at] + margins[at]),
    counts,
    missing: Map.of(Missing.all, kind => (copy kind.name, tallied.get(:missing(kind)) else 0)),
    set_aside: used.set_aside(selected.codes),
    costs: costs.of_sites(grouping, selected.codes.keys()),
    code_costs: copy merging_codes.first_items(code_costs.max_listed),
    merging_codes: merging_codes.size,
  }
}

// Whatever the answers set aside really were, no category would count more than its bound. `report`
// claims `has_bounds` of each of its summaries.
pub proof fn bounds_are_never_exceeded(
  summary: Summary,
  codes: SiteCodes,
  site_rows: SiteRows,
  at: Int,
) {
  require has_bounds(summary, codes, site_rows, at)

  claim every position, category in extents(summary.categories) {
    bounds.is_margin_enough(
      summary.counts_at_most[position] - summary.counts[position],
      category,
      codes,
      site_rows,
      at,
    )
  } by {
    bounds.overlaps_are_margin_enough(category, codes, site_rows, at)
  }
}
