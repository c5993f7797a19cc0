import ./code_costs { CodeCost }
import ./codebook { Variable }
import ./counting { SiteRows }
import ./grouping { SiteCodes }
import ./samples {
  Crop, CropCode, Pick, code_name, naming, site_key, SizeCode, crop_codes, crop_variable,
  size_codes, size_variable,
}
import ./usage { Usage }

fn costs_for(variable: Variable, codes: SiteCodes) -> List<Cost> {
  of_sites(Grouping(variable, codes), codes.keys())
}

fn brief(costs: [Cost]) -> List<Text> {
  costs.map(cost => "{cost.site} {cost.gained_without} {cost.merged_alone}")
}

fn worst(costs: [Cost]) -> List<Key> { costliest(totals(costs.map(cost => cost.site), costs)) }

test "the cost is the detail that others lose, and not what nobody else has" {
  costs = costs_for(
    crop_variable(),
    crop_codes([
      [:one(:wheat), :one(:barley), :three(:oats, :rye, :maize)],
      [:two(:wheat, :barley)],
    ]),
  )
  expect brief(costs) == ["s1 1 1", "s0 0 2"]
  expect costs[0].splits == [Split { category: 0, into: 2, codes: ["c0"] }]
  expect worst(costs) == ["s1"]
}

test "two sites with the same coarse code are both named" {
  costs = costs_for(
    crop_variable(),
    crop_codes([[:one(:wheat), :one(:barley)], [:two(:wheat, :barley)], [:two(:barley, :wheat)]]),
  )
  expect brief(costs) == ["s1 0 1", "s2 0 1", "s0 0 0"]
  expect worst(costs) == ["s1", "s2"]
}

test "sites that hide each other can be spotted as README.md says" {
  fine = Crop.all.map(crop => CropCode.one(crop))
  (slight, coarse) = (CropCode.two(:maize, :vines), CropCode.three(:wheat, :barley, :oats))
  hidden = costs_for(crop_variable(), crop_codes([fine, [slight], [coarse], [coarse]]))
  expect brief(hidden) == ["s1 1 1", "s2 0 2", "s3 0 2", "s0 0 0"] and worst(hidden) == ["s1"]

  shown = costs_for(crop_variable(), crop_codes([fine, [slight], [coarse]]))
  expect brief(shown) == ["s2 2 2", "s1 1 1", "s0 0 0"] and worst(shown) == ["s2"]
}

fn sizes(edges: [Int]) -> List<SizeCode> {
  List.filled_by(edges.size - 1, at => SizeCode {
    from: edges[at],
    width: edges[at + 1] - edges[at],
  })
}

test "the site whose bands are out of step costs the most" {
  costs = costs_for(
    size_variable(),
    size_codes([sizes([0, 2, 4, 6, 8]), sizes([0, 3, 5, 8]), sizes([0, 2, 4, 6, 8])]),
  )
  expect brief(costs) == ["s1 3 3", "s0 0 2", "s2 0 2"]
}

test "sites with the same bands cost nothing" {
  costs = costs_for(size_variable(), size_codes([sizes([0, 3, 6]), sizes([0, 3, 6])]))
  expect worst(costs) == []
}

test "a site's costs are added up over the variables" {
  costs = [("a", 2, 0), ("b", 1, 4), ("b", 2, 1)].map(
    ((site, gained_without, merged_alone)) => Cost {
      site,
      gained_without,
      merged_alone,
      splits: [],
    }
  )
  expect totals(["a", "b", "c"], costs).map(total => "{total.site} {total.weight()}")
    == ["b (3, 5)", "a (2, 0)", "c (0, 0)"]
}

// The model really drops each site, and counts the categories that the others' codes are in.
fn expect_gains_are_real(variable: Variable, codes: SiteCodes) {
  all = Grouping(variable, codes)
  for cost in costs_for(variable, codes) {
    var others = copy codes
    others.retain((site, _) => site != cost.site)
    before = all.categories.count(category => category.codes.any((site, _) => site != cost.site))
    after = Grouping(variable, others).categories.count(category => not category.codes.is_empty())
    expect cost.gained_without == after - before
  }
}

test "what's gained is what dropping the site really gives" (
  crops: [[CropCode; 2]; 3],
  bands: [[SizeCode; 2]; 3],
) {
  expect_gains_are_real(crop_variable(), crop_codes(crops.map(codes => copy codes[..])))
  expect_gains_are_real(size_variable(), size_codes(bands.map(codes => copy codes[..])))
}

// ### A model of the costs, which calls none of the code that groups

// A code, as the crops or the whole numbers that it covers.
data Plain { site: Key, name: CodeName, covers: Set<Int> }

fn plain_codes<T>(codebooks: [List<T>], covers: fn(T) -> List<Int>) -> List<Plain> {
  var all = List<Plain>()
  for site, codes in codebooks {
    for at, code in codes {
      all.push(Plain { site: site_key(site), name: code_name(at), covers: Set.of(covers(code)) })
    }
  }

  all.filter(code => not code.covers.is_empty())
}

// Joins codes that have anything in common, and returns what each group covers.
fn joined(codes: [Plain]) -> List<Set<Int>> {
  var groups = List<Set<Int>>()
  for code in codes {
    var group = copy code.covers
    for other in groups.filter(other => other.has_any(code.covers)) { group.add_all(other) }
    groups.retain(other => not other.has_any(code.covers))
    groups.push(group)
  }

  groups
}

// Each group of all the codes that's more than one group of the other sites' codes.
fn model_splits(grouping: Grouping, codes: [Plain], site: Key) -> List<Split> {
  without = joined(codes.filter(code => code.site != site))
  var splits = List<Split>()
  for group in joined(codes) {
    into = without.count(piece => group.has_all(piece))
    if into < 2 { continue }
    names =
      codes.filter(code => code.site == site and group.has_all(code.covers)).map(code => code.name)
    category = grouping.categories.find_where(each => each.codes.get(site)?.has(names[0]) == true)
      else panic("every code is listed")
    splits.push(Split { category, into, codes: names })
  }

  splits.sorted_by(split => split.category)
}

fn expect_costs(variable: Variable, codes: SiteCodes, plain: [Plain], erased_by: fn(Key) -> Int) {
  (grouping, costs) = (Grouping(variable, codes), costs_for(variable, codes))
  expect costs.map(cost => cost.site).sorted() == codes.keys().sorted()
  for cost in costs {
    expect cost.splits == model_splits(grouping, plain, cost.site)
    expect cost.merged_alone == erased_by(cost.site)
  }

  weights = costs.map(cost => (cost.gained_without, cost.merged_alone))
  expect weights == weights.sorted().reversed()
  top = costs.filter(cost => (cost.gained_without, cost.merged_alone) == weights[0])
  expect worst(costs) == if weights[0] == (0, 0) { [] } else { top.map(cost => cost.site) }
}

test "the costs of sets agree with a model" (a: [CropCode; 4], b: [CropCode; 2], c: CropCode) {
  codebooks: List<List<CropCode>> = [copy a[..], copy b[..], [c]]
  codes = plain_codes(codebooks, code => code.crops().map(crop => Int(crop)))
  expect_costs(
    crop_variable(),
    crop_codes(codebooks),
    codes,
    site => joined(codes.filter(code => code.site == site)).sum(group => group.size - 1),
  )
}

test "the costs of bands agree with a model" (a: [SizeCode; 4], b: [SizeCode; 2], c: SizeCode) {
  codebooks: List<List<SizeCode>> = [copy a[..], copy b[..], [c]]
  numbers = List.filled_by(8, n => Int(n))
  codes = plain_codes(codebooks, code => numbers.filter(n => code.has(n)))
  edges = numbers[1..].filter(n => codes.any(code => code.covers.has(n - 1) != code.covers.has(n)))
  expect_costs(size_variable(), size_codes(codebooks), codes, site => {
    own = codes.filter(code => code.site == site)
    edges.count(n => own.any(code => code.covers.has(n - 1) and code.covers.has(n)))
  })
}

// ### The same model, for each code's cost

fn Plain.is_picked(self, pick: Pick) -> Bool {
  @site == site_key(pick.site) and @name == code_name(pick.code)
}

// `codes` are those that remain, and there's a record for each of `answers`.
fn expect_code_costs(
  grouping: Grouping,
  codes: [Plain],
  answers: [Pick],
  merged_by: fn(Plain) -> Int,
) {
  var model = List<(Int, CodeCost)>()
  for at, code in codes {
    if merged_by(code) == 0 { continue }
    others = codes.filter(other => other != code)
    model.push(
      (
        at,
        CodeCost {
          site: code.site,
          code: code.name,
          category: grouping.categories.find_where(
            each => each.codes.get(code.site)?.has(code.name) == true
          ) else panic("every remaining code is listed"),
          records: answers.count(answer => code.is_picked(answer)),
          gained_without: max(joined(others).size - joined(codes).size, 0),
          merged_alone: merged_by(code),
        },
      )
    )
  }

  model.sort_by(((at, cost)) => (-cost.gained_without, -cost.merged_alone, cost.records, at))
  var site_rows = SiteRows()
  for answer in answers {
    site_rows.get_or_insert(site_key(answer.site), []).push([code_name(answer.code)])
  }

  expect code_costs.of_merging_codes(grouping, Usage(site_rows, 0))
    == model.map(((_, cost)) => cost)
}

test "the cost of each set agrees with a model" (
  a: [CropCode; 4],
  b: [CropCode; 2],
  c: CropCode,
  named: [Pick; 3],
  answers: List<Pick>,
) {
  codebooks: List<List<CropCode>> = [copy a[..], copy b[..], [c]]
  codes = plain_codes(codebooks, code => code.crops().map(crop => Int(crop)))
    .filter(code => not named.any(pick => code.is_picked(pick)))
  grouping = Grouping(crop_variable(), naming(crop_codes(codebooks), named))
  expect_code_costs(grouping, codes, answers, code => code.covers.size - 1)
}

test "the cost of each band agrees with a model" (
  a: [SizeCode; 4],
  b: [SizeCode; 2],
  c: SizeCode,
  named: [Pick; 3],
  answers: List<Pick>,
) {
  codebooks: List<List<SizeCode>> = [copy a[..], copy b[..], [c]]
  numbers = List.filled_by(8, n => Int(n))
  codes = plain_codes(codebooks, code => numbers.filter(n => code.has(n)))
    .filter(code => not named.any(pick => code.is_picked(pick)))
  edges = numbers[1..].filter(n => codes.any(code => code.covers.has(n - 1) != code.covers.has(n)))
  grouping = Grouping(size_variable(), naming(size_codes(codebooks), named))
  expect_code_costs(
    grouping,
    codes,
    answers,
    code => edges.count(n => code.covers.has(n - 1) and code.covers.has(n)),
  )
}
