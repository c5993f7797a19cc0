import ./codebook { CodeName }
import ./samples {
  CropCode, Pick, SizeCode, code_name, naming, crop_codes, crop_variable, site_key, size_codes,
  size_variable,
}

type Choice = Int where 0 <= it <= 2

// A farm answers with its site's first or second code, or not at all. The third site has no sizes.
data Farm { site: Choice, crop: Choice, size: Choice }

fn Farm.row(self) -> Row {
  [
    if @crop < 2 { code_name(@crop) } else { none },
    if @size < 2 and @site < 2 { code_name(@size) } else { none },
  ]
}

// Whether the farm belongs at this place, judging only by what the report says of its categories.
fn belongs(
  site: Key,
  answer: CodeName?,
  is_collected: Bool,
  is_refusal: Bool,
  is_named: Bool,
  summary: Summary,
  place: Place,
) -> Bool {
  match place {
    :category(at) =>
      answer is some(code) and summary.categories[at].codes.get(site)?.has(code) == true
    :missing(:refused) => is_refusal
    :missing(:not_answered) => is_collected and answer is none
    :missing(:not_collected) => not is_collected
    :missing(:set_aside) => is_named and answer is not none and not is_refusal
    :missing(:dont_know | :not_applicable) => false
  }
}

test "every record is in exactly one line of the table, and every total agrees" (
  crops: [[CropCode; 2]; 3],
  sizes: [[SizeCode; 2]; 2],
  farms: List<Farm>,
  picks: [List<Pick>; 2],
) {
  var site_rows = SiteRows()
  for site in 0..3 {
    site_rows[site_key(site)] = farms.filter(farm => farm.site == site).map(farm => farm.row())
  }

  pooled = report(
    [
      Selected {
        key: "crop",
        variable: crop_variable(),
        codes: naming(crop_codes(crops.map(codes => copy codes[..])), picks[0]),
      },
      Selected {
        key: "size",
        variable: size_variable(),
        codes: naming(size_codes(sizes.map(codes => copy codes[..])), picks[1]),
      },
    ],
    site_rows,
  )

  var members = List.filled(pooled.table.size, List<Key>())
  for farm in farms {
    (site, row) = (site_key(farm.site), farm.row())
    is_refusal = farm.crop < 2 and crops[farm.site][farm.crop] is :refusal
    is_crop_named = picks[0].has(Pick { site: farm.site, code: farm.crop })
    is_size_named = picks[1].has(Pick { site: farm.site, code: farm.size })
    [crop, size] = pooled.variables else panic("two variables are selected")
    var found = 0
    for at, line in pooled.table {
      if belongs(site, row[0], true, is_refusal, is_crop_named, crop, line.answers[0])
          and belongs(site, row[1], farm.site < 2, false, is_size_named, size, line.answers[1]) {
        members[at].push(site)
        found += 1
      }
    }

    expect found == 1
  }

  expect pooled.records == farms.size
  for site, rows in site_rows { expect pooled.by_site.get(site) == rows.size }
  for at, line in pooled.table {
    expect line.records == members[at].size and line.records > 0
    for site, _ in site_rows {
      expect (line.by_site.get(site) else 0) == members[at].count(each => each == site)
    }
  }

  for at, summary in pooled.variables {
    expect summary.counts.sum() + summary.missing.values().sum() == farms.size
    expect summary.missing.get("set_aside")
      == summary.set_aside.values().sum(own => own.values().sum())
    for position, count in summary.counts { expect count == pooled.total(at, :category(position)) }
    for kind in Missing.all {
      expect summary.missing.get(kind.name) == pooled.total(at, :missing(kind))
    }
  }
}

fn Report.total(self, variable: Size, place: Place) -> Int {
  @table.filter(line => line.answers[variable] == place).sum(line => line.records)
}
