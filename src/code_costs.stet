// Measures how much detail each code costs a selection, so that an analyst can set the worst aside.
import json { Json }
import ./bands { count_within }
import ./codebook { CodeName }
import ./gains
import ./grouping { Grouping }
import ./merging { Shapes }
import ./names { Key }
import ./regrouping { edges_of }
import ./usage { Usage }

// The two costs are those of `costs.Cost`, for one code.
pub data CodeCost is Json {
  site: Key,
  code: CodeName,
  category: Size,
  records: Int,
  gained_without: Int,
  merged_alone: Int,
}

pub const max_listed = 500

// Returns every code that merges something, the costliest first.
pub fn of_merging_codes(grouping: Grouping, used: Usage) -> List<CodeCost> {
  (gained, merged) = (gains.of_codes(grouping.shapes), merged_by_each(grouping.shapes))
  var costs = List<CodeCost>()
  for at, code in grouping.placed {
    if merged[at] == 0 { continue }
    costs.push(CodeCost {
      site: code.site,
      code: code.name,
      category: code.category,
      records: used.records(code.site, code.name),
      gained_without: gained[at],
      merged_alone: merged[at],
    })
  }

  // Ties keep the order of `placed`, which is the selection's and then each site's own.
  costs.sort_by(cost => (-cost.gained_without, -cost.merged_alone, cost.records))
  costs
}

fn merged_by_each(shapes: Shapes) -> List<Int> {
  edges = edges_of(shapes)
  match shapes {
    :sets(all) => all.codes.map(code => Set.of(code).size - 1)
    :spans(all) => all.map(span => count_within(span, edges))
  }
}
