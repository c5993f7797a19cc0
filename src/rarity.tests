import json
import ./pool { Report }
import ./samples { CropCode, Pick, code_name, crop_codes, crop_variable, naming, site_key }

type Users = Int where 0 <= it <= 9
type Percent = Int where 0 <= it <= 30
data Counted { code: CropCode, users: Users }

// `padding` sets the number of the site's records that leave the variable out.
data Site { codes: [Counted; 3], padding: Users, always_collects: Bool }
data Survey { sites: [Site; 4], named: [Pick; 2] }

// A site with no codes doesn't collect the variable. Going by the Bool alone, half of all generated
// sites would have none, and leave little to merge. So only one with little padding may have none.
fn Site.own(self) -> List<Counted> {
  if @always_collects or @padding > 2 { copy @codes[..] } else { [] }
}

// Squaring gives from 0 to 81 records with no answer. So a code with a few users can be anything
// from about 1% of its site to all of it, and falls on both sides of the tests' percentages.
fn Site.rows(self) -> List<Row> {
  var rows = List<Row>()
  rows.grow_by(@padding * @padding, [none])
  for at, each in @own() { rows.grow_by(each.users, [code_name(at)]) }
  rows
}

fn Survey.rows(self, chosen: [Int]) -> SiteRows {
  Map.of(chosen, site => (site_key(site), @sites[site].rows()))
}

fn Survey.codes(self, chosen: [Int]) -> SiteCodes {
  all = crop_codes(@sites[..].map(site => site.own().map(each => each.code)))
  naming(all, @named).filter((key, _) => chosen.any(site => site_key(site) == key))
}

fn report_of(codes: SiteCodes, site_rows: SiteRows, rare: BasisPoints) -> Report {
  var selected: List<Selected> = [Selected { key: "crop", variable: crop_variable(), codes }]
  set_rare_aside(edit selected, site_rows, rare)
  pool.report(selected, site_rows)
}

fn Survey.pool(self, chosen: [Int], rare: BasisPoints) -> Report {
  report_of(@codes(chosen), @rows(chosen), rare)
}

fn is_listed_aside(report: Report, site: Key, name: CodeName) -> Bool {
  report.variables[0].set_aside.get(site)?.has(name) == true
}

fn lies_in_one(keys: [Key], report: Report) -> Bool {
  report.variables[0].categories.any(each => keys.all(key => each.reference?.has(key) == true))
}

const everyone: List<Int> = [0, 1, 2, 3]

// ### A slow model, from the words in README.md

fn Site.is_rare(self, code: Int, rare: Int) -> Bool {
  each = @codes[code]
  Set.of(each.code.crops()).size >= 2
    and rare > 0
    and (each.users == 0 or each.users * 100 * 100 < rare * @rows().size)
}

test "just the named codes and the rare ones are set aside" (
  survey: Survey,
  percent: Percent,
  hundredths: Users,
) {
  rare = each(50, 330) * percent + hundredths
  (report, plain) = (survey.pool(everyone, rare), survey.pool(everyone, 0))
  for at, site in survey.sites {
    for code in 0..site.own().size {
      expect is_listed_aside(report, site_key(at), code_name(code))
        == (is_listed_aside(plain, site_key(at), code_name(code)) or site.is_rare(code, rare))
    }
  }
}

// ### What must always hold

test "dropping sites never makes the grouping coarser" (
  survey: Survey,
  percent: Percent,
  is_kept: [Bool; 4],
) {
  larger = survey.pool(everyone, 100 * percent)
  smaller = survey.pool(everyone.filter(site => is_kept[site]), 100 * percent)
  for category in smaller.variables[0].categories {
    expect lies_in_one(category.reference else panic("crops have no bands"), larger)
  }
}

test "nor does naming another code" (survey: Survey, percent: Percent, more: List<Pick>) {
  before = survey.pool(everyone, 100 * percent)
  after = report_of(naming(survey.codes(everyone), more), survey.rows(everyone), 100 * percent)
  for category in after.variables[0].categories {
    expect lies_in_one(category.reference else panic("crops have no bands"), before)
  }
}

// How many more categories the other codes fall into, once a site is dropped or a code is named.
fn gain(before: Report, after: Report, is_gone: fn(Key, CodeName) -> Bool) -> Int {
  after.variables[0].categories.count(each => not each.codes.is_empty())
    - before.variables[0].categories.count(each => {
      each.codes.any((site, names) => names.any(name => not is_gone(site, name)))
    })
}

test "dropping a site gains just what the reply said" (survey: Survey, percent: Percent) {
  report = survey.pool(everyone, 100 * percent)
  for cost in report.costs {
    without = survey.pool(everyone.filter(site => site_key(site) != cost.site), 100 * percent)
    expect gain(report, without, (site, _) => site == cost.site) == cost.gained_without
  }
}

test "so does naming a code" (survey: Survey, percent: Percent) {
  report = survey.pool(everyone, 100 * percent)
  for cost in report.variables[0].code_costs {
    var codes = survey.codes(everyone)
    codes[cost.site][cost.code].is_set_aside = true
    without = report_of(codes, survey.rows(everyone), 100 * percent)
    expect gain(report, without, (site, name) => site == cost.site and name == cost.code)
      == cost.gained_without
  }
}

test "whether a code is set aside depends on no other site, and on no other code that's named" (
  survey: Survey,
  percent: Percent,
) {
  report = survey.pool(everyone, 100 * percent)
  unnamed = crop_codes(survey.sites[..].map(site => site.own().map(each => each.code)))
  for site in everyone {
    key = site_key(site)
    alone = report_of(unnamed.filter((own, _) => own == key), survey.rows([site]), 100 * percent)
    for name, code in survey.codes(everyone).get(key) else continue {
      if code.is_set_aside { continue }
      expect is_listed_aside(report, key, name) == is_listed_aside(alone, key, name)
    }
  }
}

test "raising rare never brings a code back" (survey: Survey, percent: Percent, more: Percent) {
  higher = survey.pool(everyone, 100 * (percent + more))
  for site, codes in survey.pool(everyone, 100 * percent).variables[0].set_aside {
    for name, _ in codes { expect is_listed_aside(higher, site, name) }
  }
}

test "the reply is the one for naming each code in its set_aside" (
  survey: Survey,
  percent: Percent,
) {
  report = survey.pool(everyone, 100 * percent)
  var codes = survey.codes(everyone)
  for site, edit own in codes {
    for name, edit code in own { code.is_set_aside = is_listed_aside(report, site, name) }
  }

  expect json.encode(report) == json.encode(report_of(codes, survey.rows(everyone), 0))
}

// The two sites have the same code, which 4 of 85 records use at one, and 1 of 5 at the other.
test "each site's code goes at its own share" {
  pair = CropCode.two(:oats, :rye)
  unused = Counted { code: :one(:wheat), users: 0 }
  (large, small) = (
    Site {
      codes: [Counted { code: pair, users: 4 }, unused, unused],
      padding: 9,
      always_collects: true,
    },
    Site {
      codes: [Counted { code: pair, users: 1 }, unused, unused],
      padding: 2,
      always_collects: true,
    },
  )

  survey = Survey { sites: [large, small, small, small], named: [Pick { site: 3, code: 3 }; 2] }
  for (rare, set_aside) in [
    (300, `{}`),
    (470, `{}`),
    (471, `{"s0":{"c0":4}}`),
    (600, `{"s0":{"c0":4}}`),
    (2_000, `{"s0":{"c0":4}}`),
    (2_001, `{"s0":{"c0":4},"s1":{"c0":1}}`),
  ] {
    expect json.encode(survey.pool([0, 1], rare).variables[0].set_aside) == set_aside
  }
}
