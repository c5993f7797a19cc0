// Measures how much detail each site's codes cost a selection.
import json { Json }
import ./codebook { CodeName }
import ./grouping { Grouping }
import ./names { Key }
import ./regrouping { are_edges_of, are_tied, edges_of, erased_by, merged_by, regroup }

// A site's cost for one variable.
// - `gained_without` is how many more categories the other sites' codes would fall into if it were
//   dropped. That's 0 for each of two sites that have the same coarse code.
// - `merged_alone` is how many distinctions its codes erase, whatever the others do. Those are the
//   ones between reference categories, or the edges of the selected sites' bands.
pub data Cost is Json { site: Key, gained_without: Int, merged_alone: Int, splits: List<Split> }

// A pooled category that would come apart without the site, and the site's codes in it.
pub data Split is Json { category: Size, into: Int, codes: List<CodeName> }

// A site's cost over all the selected variables.
pub data Total is Json { site: Key, gained_without: Int, merged_alone: Int }

// Returns the costliest first.
pub fn of_sites(grouping: Grouping, sites: [Key]) -> List<Cost> {
  claim are_exact(result, grouping, sites)

  edges = edges_of(grouping.shapes)
  var costs = List<Cost>()
  for site in sites { costs.push(cost_of(grouping, edges, site)) }
  costs.sort_by(cost => (-cost.gained_without, -cost.merged_alone))
  prove every cost in costs { is_exact(cost, grouping, edges) }
  costs
}

// There's a total for each site, and it adds up that site's costs.
pub spec fn add_up(totals: [Total], sites: [Key], costs: [Cost]) -> Bool {
  totals.size == sites.size
    and (every site in sites {
      any total in totals { total.site == site }
    })
    and every total in totals {
      total.gained_without
          == costs.filter(cost => cost.site == total.site).sum(cost => cost.gained_without)
        and total.merged_alone
          == costs.filter(cost => cost.site == total.site).sum(cost => cost.merged_alone)
    }
}

spec fn costs_more(a: Total, b: Total) -> Bool {
  a.gained_without > b.gained_without
    or (a.gained_without == b.gained_without and a.merged_alone > b.merged_alone)
}

// A site is named if it costs something, and no other costs more.
pub spec fn are_costliest(named: [Key], totals: [Total]) -> Bool {
  every site: Key {
    named.has(site) == any total in totals {
      total.site == site
        and (total.gained_without != 0 or total.merged_alone != 0)
        and every other in totals { not costs_more(other, total) }
    }
  }
}

// Returns the costliest first.
pub fn totals(sites: [Key], costs: [Cost]) -> List<Total> {
  claim add_up(result, sites, costs)
  claim every at in 1..result.size { not costs_more(result[at], result[at - 1]) }

  all = sites.map(site => {
    own = costs.filter(cost => cost.site == site)
    Total {
      site,
      gained_without: own.sum(cost => cost.gained_without),
      merged_alone: own.sum(cost => cost.merged_alone),
    }
  })

  all.sorted_by(total => (-total.gained_without, -total.merged_alone))
}

fn Total.weight(self) -> (Int, Int) { (@gained_without, @merged_alone) }

// Returns every site that ties for the highest cost, or none if no site costs anything.
pub fn costliest(totals: [Total]) -> List<Key> {
  claim are_costliest(result, totals)

  worst = totals.map(total => total.weight()).max() else return []
  if worst == (0, 0) { return [] }
  totals.filter(total => total.weight() == worst).map(total => total.site)
}

fn cost_of(grouping: Grouping, edges: [Int], site: Key) -> Cost {
  proved require are_edges_of(edges, grouping.shapes)

  claim result.site == site and is_exact(result, grouping, edges)

  (own, others) = (own_positions(grouping, site), other_positions(grouping, site))
  splits = splits_of(grouping, site, count_pieces(grouping, others))
  Cost {
    site,
    gained_without: splits.sum(split => split.into - 1),
    merged_alone: merged_by(grouping.shapes, edges, own),
    splits,
  }
}

// These return positions in `grouping.placed`.
fn own_positions(grouping: Grouping, site: Key) -> List<Size> {
  claim every at: Size {
    result.has(at) == (grouping.placed.get(at) is some(code) and code.site == site)
  }

  all_positions(grouping).filter(at => grouping.placed[at].site == site)
}

fn other_positions(grouping: Grouping, site: Key) -> List<Size> {
  claim every at: Size {
    result.has(at) == (grouping.placed.get(at) is some(code) and code.site != site)
  }

  all_positions(grouping).filter(at => grouping.placed[at].site != site)
}

fn all_positions(grouping: Grouping) -> List<Size> {
  List.filled_by(grouping.placed.size, at => Size(at))
}

// Dropping a site never merges anything, so each new category is a piece of one old one.
fn count_pieces(grouping: Grouping, kept: [Size]) -> List<Int> {
  claim result.size == grouping.categories.size
  claim every category, count in result { count == pieces_in(grouping, kept, category) }

  labels = regroup(grouping.shapes, kept)
  var pieces = List.filled(grouping.categories.size, 0), seen = Set<Size>()
  for done, label in labels {
    invariant every each: Size { seen.has(each) == labels[..done].has(each) }
    invariant every category, count in pieces {
      count == range_list(0, done).count(i => starts_piece(grouping, kept, category, i))
    }

    prove seen.has(label) == is_tied_to_earlier(grouping, kept, done)
    if seen.has(label) { continue }
    seen.add(label)
    pieces[grouping.placed[kept[done]].category] += 1
  }

  pieces
}

fn splits_of(grouping: Grouping, site: Key, pieces: [Int]) -> List<Split> {
  claim every split in result {
    split.into >= 2
      and pieces.get(split.category) == split.into
      and has_codes(split, grouping, site)
  }

  claim every category, into in pieces {
    into < 2 or any split in result { split.category == category }
  }

  claim result.all_distinct(split => split.category)

  var splits = List<Split>()
  for category, into in pieces {
    if into < 2 { continue }
    codes = grouping.categories[category].codes.get(site)
      else panic("only the site's own codes can have joined the pieces")
    splits.push(Split { category, into, codes })
  }

  splits
}

// ### Terms for the claims about one variable

spec fn is_tied_to_earlier(grouping: Grouping, kept: [Size], i: Int) -> Bool {
  0 <= i < kept.size and any j in 0..i { are_tied(grouping.shapes, kept, kept[i], kept[j]) }
}

// The kept code at `i` is in this category, and is the first of its piece.
spec fn starts_piece(grouping: Grouping, kept: [Size], category: Int, i: Int) -> Bool {
  kept.get(i) is some(at)
    and grouping.placed.get(at) is some(code)
    and code.category == category
    and not is_tied_to_earlier(grouping, kept, i)
}

// How many categories this one's kept codes fall into without the rest.
spec fn pieces_in(grouping: Grouping, kept: [Size], category: Int) -> Int {
  range_list(0, kept.size).count(i => starts_piece(grouping, kept, category, i))
}

spec fn has_codes(split: Split, grouping: Grouping, site: Key) -> Bool {
  grouping.categories.get(split.category)?.codes.get(site) == split.codes
}

// The splits are the categories that come apart without the site, each once.
spec fn is_exact(cost: Cost, grouping: Grouping, edges: [Int]) -> Bool {
  others = other_positions(grouping, cost.site)
  cost.merged_alone == erased_by(grouping.shapes, edges, own_positions(grouping, cost.site))
    and cost.gained_without == cost.splits.sum(split => split.into - 1)
    and cost.splits.all_distinct(split => split.category)
    and (every split in cost.splits {
      split.into >= 2
        and split.into == pieces_in(grouping, others, split.category)
        and has_codes(split, grouping, cost.site)
    })
    and every category in 0..grouping.categories.size {
      pieces_in(grouping, others, category) < 2
        or any split in cost.splits { split.category == category }
    }
}

// There's a cost for each site, and it's exact.
pub spec fn are_exact(costs: [Cost], grouping: Grouping, sites: [Key]) -> Bool {
  costs.size == sites.size
    and (every site in sites {
      any cost in costs { cost.site == site }
    })
    and any edges: [Int] {
      are_edges_of(edges, grouping.shapes)
        and every cost in costs { is_exact(cost, grouping, edges) }
    }
}
