import ./codebook { CodeName }
import ./samples {
  CropCode, SizeCode, code_name, crop_codes, crop_variable, site_key, size_codes, size_variable,
}

type Choice = Int where 0 <= it <= 2

// A farm answers with its site's first or second code, or not at all. The third site has no sizes.
data Farm { site: Choice, crop: Choice, size: Choice }

fn Farm.row(self) -> Row {
  [
    if @crop < 2 { code_name(@crop) } else { none },
    if @size < 2 and @site < 2 { code_name(@size) } else { none },
  ]
}

// Whether the farm belongs at this place, judging only by what the report says of its categories.
fn belongs(
  site: Key,
  answer: CodeName?,
  is_collected: Bool,
  is_refusal: Bool,
  summary: Summary,
  place: Place,
) -> Bool {
  match place {
    :category(at) =>
      answer is some(code) and summary.categories[at].codes.get(site)?.has(code) == true
    :missing(:refused) => is_refusal
    :missing(:not_answered) => is_collected and answer is none
    :missing(:not_collected) => not is_collected
    :missing(:dont_know | :not_applicable | :set_aside) => false
  }
}

test "every record is in exactly one line of the table, and every total agrees" (
  crops: [[CropCode; 2]; 3],
  sizes: [[SizeCode; 2]; 2],
  farms: List<Farm>,
) {
  var sites = Map<Key, List<Row>>()
  for site in 0..3 {
    sites[site_key(site)] = farms.filter(farm => farm.site == site).map(farm => farm.row())
  }

  pooled = report(
    [
      Selected {
        key: "crop",
        variable: crop_variable(),
        codes: crop_codes(crops.map(codes => copy codes[..])),
      },
      Selected {
        key: "size",
        variable: size_variable(),
        codes: size_codes(sizes.map(codes => copy codes[..])),
      },
    ],
    sites,
  )

  var members = List.filled(pooled.table.size, List<Key>())
  for farm in farms {
    (site, row) = (site_key(farm.site), farm.row())
    is_refusal = farm.crop < 2 and crops[farm.site][farm.crop] is :refusal
    var found = 0
    for at, line in pooled.table {
      if belongs(site, row[0], true, is_refusal, pooled.variables[0], line.answers[0])
          and belongs(site, row[1], farm.site < 2, false, pooled.variables[1], line.answers[1]) {
        members[at].push(site)
        found += 1
      }
    }

    expect found == 1
  }

  expect pooled.records == farms.size
  for site, rows in sites { expect pooled.by_site.get(site) == rows.size }
  for at, line in pooled.table {
    expect line.records == members[at].size and line.records > 0
    for site, _ in sites {
      expect (line.by_site.get(site) else 0) == members[at].count(each => each == site)
    }
  }

  for at, summary in pooled.variables {
    expect summary.counts.sum() + summary.missing.values().sum() == farms.size
    for position, count in summary.counts { expect count == pooled.total(at, :category(position)) }
    for kind in Missing.all {
      expect summary.missing.get(kind.name) == pooled.total(at, :missing(kind))
    }
  }
}

fn Report.total(self, variable: Size, place: Place) -> Int {
  @table.filter(line => line.answers[variable] == place).sum(line => line.records)
}
