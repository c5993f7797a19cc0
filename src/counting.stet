// Finds where each selected record is counted.
import ./codebook { CodeName, Meaning }
import ./grouping { Grouping, Place, SiteCodes }
import ./names { Key }
import ./pool { Selected }
import ./promises { extents, place_of }
import ./tallies { tally }

// A record's code for each selected variable, in their order.
pub type Row = List<CodeName?>

// The records of each selected site.
pub type SiteRows = Map<Key, List<Row>>

// Where a record is counted, for each selected variable.
pub type Cell = List<Place>

// ### Terms for the claims

// The record's answer to the variable at `at` has to be counted at this place.
spec fn lands_at(
  pooled: [Meaning],
  codes: SiteCodes,
  site: Key,
  row: Row,
  at: Int,
  place: Place,
) -> Bool {
  0 <= at < row.size and place_of(pooled, codes, site, row[at]) == place
}

// The record belongs on the line that has these answers.
pub spec fn belongs_on(
  pooled: [[Meaning]],
  selected: [Selected],
  site: Key,
  row: Row,
  answers: [Place],
) -> Bool {
  pooled.size == selected.size and answers.size == selected.size and every at, place in answers {
    lands_at(pooled[at], selected[at].codes, site, row, at, place)
  }
}

pub spec fn count_on_line(
  pooled: [[Meaning]],
  selected: [Selected],
  site: Key,
  rows: [Row],
  answers: [Place],
) -> Int {
  rows.count(row => belongs_on(pooled, selected, site, row, answers))
}

spec fn count_at(
  pooled: [Meaning],
  codes: SiteCodes,
  site: Key,
  rows: [Row],
  at: Int,
  place: Place,
) -> Int {
  rows.count(row => lands_at(pooled, codes, site, row, at, place))
}

pub spec fn total_on_line(
  pooled: [[Meaning]],
  selected: [Selected],
  site_rows: [MapEntry<Key, List<Row>>],
  answers: [Place],
) -> Int {
  site_rows.sum(site => count_on_line(pooled, selected, site.key, site.value, answers))
}

pub spec fn total_at(
  pooled: [Meaning],
  codes: SiteCodes,
  site_rows: [MapEntry<Key, List<Row>>],
  at: Int,
  place: Place,
) -> Int {
  site_rows.sum(site => count_at(pooled, codes, site.key, site.value, at, place))
}

pub spec fn has_known_answers(selected: [Selected], site: Key, row: Row) -> Bool {
  row.size == selected.size
    and every at, each in selected { promises.is_known(each.codes, site, row[at]) }
}

// ### Placing the records

spec fn pooled_by(groupings: [Grouping]) -> [[Meaning]] {
  groupings.map(grouping => extents(grouping.categories))
}

spec fn are_for(groupings: [Grouping], selected: [Selected]) -> Bool {
  groupings.size == selected.size
    and every at, each in selected { identical(groupings[at].codes, each.codes) }
}

// How many records each site has in each cell.
pub type SiteCounts = Map<Cell, Map<Key, Int>>

pub spec fn site_count(site_counts: SiteCounts, cell: Cell, site: Key) -> Int {
  site_counts.get(cell)?.get(site) else 0
}

// Returns every record's cell, and how many each site has in each cell.
pub fn place_records(
  groupings: [Grouping],
  selected: ProofOnly<List<Selected>>,
  site_rows: SiteRows,
) -> (List<Cell>, SiteCounts) {
  proved require are_for(groupings, selected)

  claim result.0.size == site_rows.values().sum(rows => rows.size)
  claim every cell: Cell {
    result.0.count(each => each == cell)
      == total_on_line(pooled_by(groupings), selected, site_rows.entry_list(), cell)
  }

  claim every at in 0..groupings.size {
    every place: Place {
      result.0.count(cell => cell.get(at) == place) == total_at(
        extents(groupings[at].categories),
        selected[at].codes,
        site_rows.entry_list(),
        at,
        place,
      )
    }
  }

  claim every cell: Cell {
    every site: Key {
      site_count(result.1, cell, site)
        == count_on_line(pooled_by(groupings), selected, site, site_rows.get(site) else [], cell)
    }
  }

  claim every site, rows in site_rows {
    every row in rows {
      any cell in result.0 { belongs_on(pooled_by(groupings), selected, site, row, cell) }
    }
  }

  claim if every site, rows in site_rows {
    every row in rows { has_known_answers(selected, site, row) }
  } {
    grouping.unknown_answer never called
  }

  var cells = List<Cell>(), site_counts = SiteCounts()
  for site, rows in site_rows {
    spec done = site_rows.entry_list()[..site_rows.size - _rest.size()]

    invariant every at in 0..groupings.size {
      every place: Place {
        cells.count(cell => cell.get(at) == place)
          == total_at(extents(groupings[at].categories), selected[at].codes, done, at, place)
      }
    }

    invariant every cell: Cell {
      every key: Key {
        site_count(site_counts, cell, key)
          == if _rest.has(key) {
            0
          } else {
            count_on_line(pooled_by(groupings), selected, key, site_rows.get(key) else [], cell)
          }
      }
    }

    own = cells_of(groupings, selected, site, rows)
    add_site_counts(edit site_counts, site, tally(own))
    cells.append(own)
  }

  (cells, site_counts)
}

fn add_site_counts(edit site_counts: SiteCounts, site: Key, counts: Map<Cell, Int>) {
  claim every cell: Cell {
    every other: Key {
      site_count(site_counts, cell, other)
        == if other == site and counts.get(cell) is some(count) {
          count
        } else {
          site_count(old site_counts, cell, other)
        }
    }
  }

  for cell, records in counts {
    invariant every key: Cell {
      every other: Key {
        site_count(site_counts, key, other)
          == if other == site and not _rest.has(key) and counts.get(key) is some(count) {
            count
          } else {
            site_count(old site_counts, key, other)
          }
      }
    }

    site_counts.get_or_insert(cell, Map()).put(site, records)
  }
}

fn cells_of(
  groupings: [Grouping],
  selected: ProofOnly<List<Selected>>,
  site: Key,
  rows: [Row],
) -> List<Cell> {
  proved require are_for(groupings, selected)

  claim result.size == rows.size and every i, row in rows {
    belongs_on(pooled_by(groupings), selected, site, row, result[i])
  }

  claim every cell: Cell {
    result.count(each => each == cell)
      == count_on_line(pooled_by(groupings), selected, site, rows, cell)
  }

  claim every at in 0..groupings.size {
    every place: Place {
      result.count(cell => cell.get(at) == place)
        == count_at(extents(groupings[at].categories), selected[at].codes, site, rows, at, place)
    }
  }

  claim if every row in rows { has_known_answers(selected, site, row) } {
    grouping.unknown_answer never called
  }

  rows.map(row => cell_of(groupings, selected, site, row))
}

fn cell_of(
  groupings: [Grouping],
  selected: ProofOnly<List<Selected>>,
  site: Key,
  row: Row,
) -> Cell {
  proved require are_for(groupings, selected)

  claim belongs_on(pooled_by(groupings), selected, site, row, result)
  claim if has_known_answers(selected, site, row) { grouping.unknown_answer never called }

  List.filled_by(groupings.size, at => groupings[at].place(site, row[at]))
}
