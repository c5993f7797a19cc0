import ./samples {
  Crop, CropCode, Pick, SizeCode, naming, code_name, crop_codes, crop_variable, site_codes,
  site_key, size_codes, size_variable,
}

fn labels(grouping: Grouping) -> List<Text> { grouping.categories.map(category => category.label) }

test "sets are merged through other sites, and what nobody covers stays apart" {
  codes = crop_codes([[:two(:oats, :wheat), :one(:barley)], [:two(:rye, :oats), :refusal], []])
  grouping = Grouping(crop_variable(), codes)
  expect labels(grouping) == ["wheat + oats + rye", "barley", "maize", "vines"]
  expect json.encode(grouping.categories[0].codes) == `{"s0":["c0"],"s1":["c0"]}`
  expect grouping.categories[2].codes.is_empty()
  expect grouping.place("s0", "c1") == :category(1)
  expect grouping.place("s1", "c1") == :missing(:refused)
  expect grouping.place("s1", none) == :missing(:not_answered)
  expect grouping.place("s2", none) == :missing(:not_collected)
}

test "each kind of missing answer keeps its name" {
  reason = each(Reason.all)
  grouping = Grouping(size_variable(), site_codes([[:missing(reason)]]))
  expect grouping.categories.is_empty()
  expect grouping.place("s0", "c0") is :missing(kind) and kind.name == reason.name
}

fn band_labels(all: [Band]) -> List<Text> {
  labels(Grouping(size_variable(), site_codes(all.map(band => [:band(band)]))))
}

test "bands are named in the variable's unit" {
  expect band_labels([
    Band { from: 100, below: none },
    Band { from: none, below: -0.5 },
    Band { from: 0, below: 2.25 },
  ]) == ["under -0.5 ha", "0 to under 2.25 ha", "100 ha or more"]
  expect band_labels([
    Band { from: none, below: 1_000_000_000_000 },
    Band { from: -1_000_000_000_000, below: none },
  ]) == ["any number of ha"]
}

test "an overlap of a millionth merges two bands" {
  expect band_labels([Band { from: 0, below: 5.000001 }, Band { from: 5, below: 9 }])
    == ["0 to under 9 ha"]
}

// The model tries every way of cutting the crops in two, and sees if one parts them and divides no
// code.
fn can_be_parted(a: Crop, b: Crop, codebooks: [List<CropCode>]) -> Bool {
  for cut in 0..64 {
    left = Crop.all.filter(crop => ((cut >> Int(crop)) & 1) == 1)
    divides = codebooks.any(
      codes => codes.any(
        code => code.crops().any(crop => left.has(crop))
          and code.crops().any(crop => not left.has(crop))
      )
    )
    if left.has(a) and not left.has(b) and not divides { return true }
  }

  false
}

fn Grouping.position_of(self, crop: Crop) -> Size {
  expect @categories.count(category => category.reference?.has(crop.name) == true) == 1
  @categories.find_where(category => category.reference?.has(crop.name) == true)
    else panic("it's there")
}

test "sets agree with a model, and dropping a site merges nothing" (
  a: [CropCode; 2],
  b: [CropCode; 2],
  c: CropCode,
) {
  codebooks: List<List<CropCode>> = [copy a[..], copy b[..], [c]]
  (all, fewer) = (
    Grouping(crop_variable(), crop_codes(codebooks)),
    Grouping(crop_variable(), crop_codes(codebooks[1..])),
  )
  for x in Crop.all {
    for y in Crop.all {
      are_apart = all.position_of(x) != all.position_of(y)
      expect are_apart == can_be_parted(x, y, codebooks)
      if are_apart { expect fewer.position_of(x) != fewer.position_of(y) }
    }
  }

  for site, codes in codebooks {
    for at, code in codes {
      for crop in code.crops() {
        expect all.place(site_key(site), code_name(at)) == :category(all.position_of(crop))
      }
    }
  }
}

fn Grouping.position_at(self, n: Int) -> Size? {
  value = Number.units(n * 1_000_000)
  @categories.find_where(category => {
    band = category.band else panic("a numeric category has a band")
    (band.from else value) <= value and band.below.map(below => value < below) != false
  })
}

test "bands agree with a model" (a: [SizeCode; 3], b: [SizeCode; 2]) {
  codebooks: List<List<SizeCode>> = [copy a[..], copy b[..]]
  grouping = Grouping(size_variable(), size_codes(codebooks))
  for n in 0..8 {
    expect (grouping.position_at(n) is not none)
      == codebooks.any(codes => codes.any(code => code.has(n)))
    if n > 0 and grouping.position_at(n) is some(position) {
      is_straddled = codebooks.any(codes => codes.any(code => code.has(n - 1) and code.has(n)))
      expect (grouping.position_at(n - 1) == position) == is_straddled
    }

    for site, codes in codebooks {
      for at, code in codes {
        if code.has(n) {
          expect grouping.place(site_key(site), code_name(at)) is :category(position)
            and grouping.position_at(n) == position
        }
      }
    }
  }
}

test "a named code merges nothing, and one that's missing already keeps its kind" {
  codes = crop_codes([[:two(:oats, :wheat), :refusal], [:two(:rye, :oats)]])
  picks = [Pick { site: 0, code: 0 }, Pick { site: 0, code: 1 }]
  grouping = Grouping(crop_variable(), naming(codes, picks))
  expect labels(grouping) == ["wheat", "barley", "oats + rye", "maize", "vines"]
  expect grouping.categories.all(category => not category.codes.has("s0"))
  expect grouping.place("s0", "c0") == :missing(:set_aside)
  expect grouping.place("s0", "c1") == :missing(:refused)
  expect grouping.place("s0", none) == :missing(:not_answered)
  expect grouping.place("s1", "c0") == :category(2)
}

fn expect_named_codes_are_missing(variable: Variable, codes: SiteCodes) {
  var missing = copy codes
  for site, own in codes {
    for name, code in own {
      if code.is_set_aside and code.means is not :missing(_) {
        missing[site][name] = SelectedCode { means: :missing(:dont_know), is_set_aside: false }
      }
    }
  }

  (actual, model) = (Grouping(variable, codes), Grouping(variable, missing))
  expect actual.categories == model.categories and actual.placed == model.placed
  for site, own in codes {
    for name, _ in own {
      place = model.place(site, name)
      expect actual.place(site, name)
        == if place is :missing(:dont_know) { :missing(:set_aside) } else { place }
    }
  }
}

test "a named code is grouped just as a missing answer is" (
  crops: [[CropCode; 3]; 3],
  sizes: [[SizeCode; 3]; 3],
  picks: List<Pick>,
) {
  of_crops = crop_codes(crops.map(codes => copy codes[..]))
  of_sizes = size_codes(sizes.map(codes => copy codes[..]))
  expect_named_codes_are_missing(crop_variable(), naming(of_crops, picks))
  expect_named_codes_are_missing(size_variable(), naming(of_sizes, picks))
}
