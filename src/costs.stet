// Measures how much detail each site's codes cost a selection.
import json { Json }
import ./codebook { CodeName }
import ./grouping { Grouping }
import ./names { Key }
import ./regrouping { edges_of, merged_by, regroup }

// A site's cost for one variable.
// - `gained_without` is how many more categories the other sites' codes would fall into if it were
//   dropped. That's 0 for each of two sites that have the same coarse code.
// - `merged_alone` is how many distinctions its codes erase, whatever the others do. Those are the
//   ones between reference categories, or the edges of the selected sites' bands.
pub data Cost is Json { site: Key, gained_without: Int, merged_alone: Int, splits: List<Split> }

// A pooled category that would come apart without the site, and the site's codes in it.
pub data Split is Json { category: Size, into: Int, codes: List<CodeName> }

// A site's cost over all the selected variables.
pub data Total is Json { site: Key, gained_without: Int, merged_alone: Int }

// Returns the costliest first.
pub fn of_sites(grouping: Grouping, sites: [Key]) -> List<Cost> {
  edges = edges_of(grouping.shapes)
  sites
    .map(site => cost_of(grouping, edges, site))
    .sorted_by(cost => (-cost.gained_without, -cost.merged_alone))
}

// There's a total for each site, and it adds up that site's costs.
pub spec fn add_up(totals: [Total], sites: [Key], costs: [Cost]) -> Bool {
  totals.size == sites.size
    and (every site in sites {
      any total in totals { total.site == site }
    })
    and every total in totals {
      total.gained_without
          == costs.filter(cost => cost.site == total.site).sum(cost => cost.gained_without)
        and total.merged_alone
          == costs.filter(cost => cost.site == total.site).sum(cost => cost.merged_alone)
    }
}

spec fn costs_more(a: Total, b: Total) -> Bool {
  a.gained_without > b.gained_without
    or (a.gained_without == b.gained_without and a.merged_alone > b.merged_alone)
}

// A site is named if it costs something, and no other costs more.
pub spec fn are_costliest(named: [Key], totals: [Total]) -> Bool {
  every site: Key {
    named.has(site) == any total in totals {
      total.site == site
        and (total.gained_without != 0 or total.merged_alone != 0)
        and every other in totals { not costs_more(other, total) }
    }
  }
}

// Returns the costliest first.
pub fn totals(sites: [Key], costs: [Cost]) -> List<Total> {
  claim add_up(result, sites, costs)
  claim every at in 1..result.size { not costs_more(result[at], result[at - 1]) }

  all = sites.map(site => {
    own = costs.filter(cost => cost.site == site)
    Total {
      site,
      gained_without: own.sum(cost => cost.gained_without),
      merged_alone: own.sum(cost => cost.merged_alone),
    }
  })

  all.sorted_by(total => (-total.gained_without, -total.merged_alone))
}

fn Total.weight(self) -> (Int, Int) { (@gained_without, @merged_alone) }

// Returns every site that ties for the highest cost, or none if no site costs anything.
pub fn costliest(totals: [Total]) -> List<Key> {
  claim are_costliest(result, totals)

  worst = totals.map(total => total.weight()).max() else return []
  if worst == (0, 0) { return [] }
  totals.filter(total => total.weight() == worst).map(total => total.site)
}

fn cost_of(grouping: Grouping, edges: [Int], site: Key) -> Cost {
  proved require regrouping.are_edges_of(edges, grouping.shapes)

  var own = List<Size>(), others = List<Size>()
  for at, code in grouping.placed {
    if code.site == site { own.push(at) } else { others.push(at) }
  }

  // Dropping a site never merges anything, so each new category is a piece of one old one.
  var pieces = List.filled(grouping.categories.size, 0), seen = Set<Size>()
  for at, label in regroup(grouping.shapes, others) {
    if seen.has(label) { continue }
    seen.add(label)
    pieces[grouping.placed[others[at]].category] += 1
  }

  var splits = List<Split>()
  for category, into in pieces {
    if into < 2 { continue }
    codes = grouping.categories[category].codes.get(site)
      else panic("only the site's own codes can have joined the pieces")
    splits.push(Split { category, into, codes })
  }

  Cost {
    site,
    gained_without: splits.sum(split => split.into - 1),
    merged_alone: merged_by(grouping.shapes, edges, own),
    splits,
  }
}
