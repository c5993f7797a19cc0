import ./codebook { Variable }
import ./counting { SiteRows }
import ./pool { Selected, Summary }
import ./samples {
  Crop, CropCode, Pick, SizeCode, code_name, crop_codes, crop_variable, naming, site_key,
  size_codes, size_variable,
}

// A farm has one of its site's codes. `choice` picks what its answer really was, within that code.
type Choice = Int where 0 <= it <= 5
data Farm { code: Pick, choice: Choice }

fn summary_of(variable: Variable, codes: SiteCodes, farms: [Farm]) -> Summary {
  var site_rows = SiteRows()
  for site in 0..4 {
    own = farms.filter(farm => farm.code.site == site)
    site_rows[site_key(site)] = own.map(farm => [code_name(farm.code.code)])
  }

  pool.report([Selected { key: "v", variable, codes }], site_rows).variables[0]
}

// Codes and categories are given as the crops or the whole numbers that they cover.
fn expect_bounds(
  summary: Summary,
  categories: [List<Int>],
  farms: [Farm],
  picks: [Pick],
  covered_by: fn(Pick) -> List<Int>,
) {
  expect summary.counts_at_most.size == categories.size
  for at, category in categories {
    var could = 0, really = 0
    for farm in farms {
      covered = covered_by(farm.code)
      if covered.is_empty() { continue }
      if covered.any(each => category.has(each)) { could += 1 }
      if category.has(covered[farm.choice % covered.size]) { really += 1 }
    }

    expect summary.counts_at_most[at] == could
    expect summary.counts[at] <= really <= summary.counts_at_most[at]
  }

  expect summary.missing.get("set_aside")
    == farms.count(farm => picks.has(farm.code) and not covered_by(farm.code).is_empty())
}

test "whatever the crops really were, each count stays within its bounds" (
  crops: [[CropCode; 4]; 4],
  farms: List<Farm>,
  picks: List<Pick>,
  kept: [Pick; 3],
) {
  // With few codes left, there are several categories.
  named = if picks.size % 2 == 0 { picks } else { all_picks().filter(pick => not kept.has(pick)) }
  codes = naming(crop_codes(crops.map(own => copy own[..])), named)
  summary = summary_of(crop_variable(), codes, farms)
  categories = summary.categories.map(category => {
    Crop.all.filter(crop => category.reference?.has(crop.name) == true).map(crop => Int(crop))
  })

  expect_bounds(
    summary,
    categories,
    farms,
    named,
    pick => crops[pick.site][pick.code].crops().map(crop => Int(crop)),
  )
}

test "whatever the sizes really were, each count stays within its bounds" (
  sizes: [[SizeCode; 4]; 4],
  farms: List<Farm>,
  picks: List<Pick>,
  kept: [Pick; 3],
) {
  named = if picks.size % 2 == 0 { picks } else { all_picks().filter(pick => not kept.has(pick)) }
  codes = naming(size_codes(sizes.map(own => copy own[..])), named)
  summary = summary_of(size_variable(), codes, farms)
  numbers = List.filled_by(8, n => Int(n))
  categories = summary.categories.map(category => {
    band = category.band else panic("a numeric category has a band")
    (low, high) = (band.from?.units else 0, band.below?.units else 8_000_000)
    numbers.filter(n => low <= n * 1_000_000 < high)
  })

  expect_bounds(
    summary,
    categories,
    farms,
    named,
    pick => numbers.filter(n => sizes[pick.site][pick.code].has(n)),
  )
}

fn all_picks() -> List<Pick> { List.filled_by(16, n => Pick { site: n / 4, code: n % 4 }) }

test "a band that's set aside adds nothing to those that it only touches, or to a gap" {
  bands = [(1, 1), (2, 1), (3, 1), (6, 1)].map(((from, width)) => SizeCode { from, width })
  others = [(2, 1), (4, 2), (0, 3), (3, 3)].map(((from, width)) => SizeCode { from, width })
  named = all_picks().filter(pick => pick.site == 1)
  farms = named.map(code => Farm { code, choice: 0 })
  summary = summary_of(size_variable(), naming(size_codes([bands, others]), named), farms)
  expect summary.counts == [0, 0, 0, 0] and summary.counts_at_most == [1, 2, 1, 0]
}
