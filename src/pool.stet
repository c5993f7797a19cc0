// Pools the selected sites' records into one table.
import json { Json }
import ./codebook { CodeName, Variable }
import ./costs { Cost, Total }
import ./grouping { Category, Grouping, Missing, Place, SiteCodes }
import ./names { Key }

pub data Selected { key: Key, variable: Variable, codes: SiteCodes }

// A record's code for each selected variable, in their order.
pub type Row = List<CodeName?>

// Where a record is counted, for each selected variable.
type Cell = List<Place>

pub data Report is Json {
  records: Int,
  by_site: Map<Key, Int>,
  variables: List<Summary>,
  table: List<Line>,
  costs: List<Total>,
  costliest: List<Key>,
}

// `counts` has the number of records in each of `categories`.
pub data Summary is Json {
  variable: Key,
  label: Text,
  categories: List<Category>,
  counts: List<Int>,
  missing: Map<Text, Int>,
  costs: List<Cost>,
}

// The table has a line for each combination of answers that some record gives.
pub data Line is Json { answers: Cell, records: Int, by_site: Map<Key, Int> }

pub fn report(selected: [Selected], sites: Map<Key, List<Row>>) -> Report {
  claim result.records == sites.values().sum(rows => rows.size)
  claim result.table.sum(line => line.records) == result.records

  groupings = selected.map(each => Grouping(each.variable, each.codes))
  var cells = List<Cell>(), shares = Map<Cell, Map<Key, Int>>()
  for site, rows in sites {
    own = rows.map(row => cell_of(groupings, site, row))
    for cell, records in tally(own) { shares.get_or_insert(cell, Map()).put(site, records) }
    cells.append(own)
  }

  var variables = List<Summary>()
  for at, each in selected {
    variables.push(summarize(each, groupings[at], cells.map(cell => cell[at])))
  }

  totals = costs.totals(sites.keys(), variables.flat_map(summary => summary.costs))
  Report {
    records: cells.size,
    by_site: Map.of_pairs(sites.map((site, rows) => (site, Int(rows.size)))),
    variables,
    table: tabulate(cells, shares),
    costs: totals,
    costliest: costs.costliest(totals),
  }
}

fn tabulate(cells: [Cell], shares: Map<Cell, Map<Key, Int>>) -> List<Line> {
  claim result.sum(line => line.records) == cells.size
  claim every line in result { line.records == cells.count(cell => cell == line.answers) }

  var lines = tally(cells).map((cell, records) => {
    Line {
      answers: cell,
      records,
      by_site: shares.get(cell) else panic("a cell comes from a site"),
    }
  })

  lines.sort_with((a, b) => is_before(a.answers, b.answers))
  lines
}

fn cell_of(groupings: [Grouping], site: Key, row: Row) -> Cell {
  List.filled_by(groupings.size, at => groupings[at].place(site, row[at]))
}

fn is_before(a: Cell, b: Cell) -> Bool {
  for at, place in a {
    if place != b[at] { return place.rank() < b[at].rank() }
  }

  false
}

fn summarize(selected: Selected, grouping: Grouping, places: [Place]) -> Summary {
  counts = tally(places)
  Summary {
    variable: selected.key,
    label: selected.variable.label(),
    categories: grouping.categories,
    counts: List.filled_by(grouping.categories.size, at => counts.get(:category(at)) else 0),
    missing: Map.of(Missing.all, kind => (copy kind.name, counts.get(:missing(kind)) else 0)),
    costs: costs.of_sites(grouping, selected.codes.keys()),
  }
}

// Counts how often each value occurs.
fn tally<T: Key + Copy>(values: [T]) -> Map<T, Int> {
  claim every value: T {
    (result.get(value) else 0) == values.count(each => each == value)
  }

  claim result.values().sum() == values.size

  var counts = Map<T, Int>()
  for value in values { counts.increment(value) }
  counts
}
