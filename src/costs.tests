import ./codebook { Variable }
import ./grouping { SiteCodes }
import ./samples { CropCode, SizeCode, crop_codes, crop_variable, size_codes, size_variable }

fn costs_for(variable: Variable, sites: SiteCodes) -> List<Cost> {
  of_sites(Grouping(variable, sites), sites.keys())
}

fn brief(costs: [Cost]) -> List<Text> {
  costs.map(cost => "{cost.site} {cost.gained_without} {cost.merged_alone}")
}

fn worst(costs: [Cost]) -> List<Key> { costliest(totals(costs.map(cost => cost.site), costs)) }

test "the cost is the detail that others lose, and not what nobody else has" {
  costs = costs_for(
    crop_variable(),
    crop_codes([
      [:one(:wheat), :one(:barley), :three(:oats, :rye, :maize)],
      [:two(:wheat, :barley)],
    ]),
  )
  expect brief(costs) == ["s1 1 1", "s0 0 2"]
  expect costs[0].splits == [Split { category: 0, into: 2, codes: ["c0"] }]
  expect worst(costs) == ["s1"]
}

test "two sites with the same coarse code are both named" {
  costs = costs_for(
    crop_variable(),
    crop_codes([[:one(:wheat), :one(:barley)], [:two(:wheat, :barley)], [:two(:barley, :wheat)]]),
  )
  expect brief(costs) == ["s1 0 1", "s2 0 1", "s0 0 0"]
  expect worst(costs) == ["s1", "s2"]
}

fn sizes(edges: [Int]) -> List<SizeCode> {
  List.filled_by(edges.size - 1, at => SizeCode {
    from: edges[at],
    width: edges[at + 1] - edges[at],
  })
}

test "the site whose bands are out of step costs the most" {
  costs = costs_for(
    size_variable(),
    size_codes([sizes([0, 2, 4, 6, 8]), sizes([0, 3, 5, 8]), sizes([0, 2, 4, 6, 8])]),
  )
  expect brief(costs) == ["s1 3 3", "s0 0 2", "s2 0 2"]
}

test "sites with the same bands cost nothing" {
  costs = costs_for(size_variable(), size_codes([sizes([0, 3, 6]), sizes([0, 3, 6])]))
  expect worst(costs) == []
}

test "a site's costs are added up over the variables" {
  costs = [("a", 2, 0), ("b", 1, 4), ("b", 2, 1)].map(
    ((site, gained_without, merged_alone)) => Cost {
      site,
      gained_without,
      merged_alone,
      splits: [],
    }
  )
  expect totals(["a", "b", "c"], costs).map(total => "{total.site} {total.weight()}")
    == ["b (3, 5)", "a (2, 0)", "c (0, 0)"]
}

// The model really drops each site, and counts the categories that the others' codes are in.
fn expect_gains_are_real(variable: Variable, sites: SiteCodes) {
  all = Grouping(variable, sites)
  for cost in costs_for(variable, sites) {
    var others = copy sites
    others.retain((site, _) => site != cost.site)
    before = all.categories.count(category => category.codes.any((site, _) => site != cost.site))
    after = Grouping(variable, others).categories.count(category => not category.codes.is_empty())
    expect cost.gained_without == after - before
  }
}

test "what's gained is what dropping the site really gives" (
  crops: [[CropCode; 2]; 3],
  bands: [[SizeCode; 2]; 3],
) {
  expect_gains_are_real(crop_variable(), crop_codes(crops.map(codes => copy codes[..])))
  expect_gains_are_real(size_variable(), size_codes(bands.map(codes => copy codes[..])))
}
