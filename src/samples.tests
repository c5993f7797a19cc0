// Small codebooks for tests, which are made from values that are easy to generate.
import ./codebook { Band, Categorical, CodeName, Meaning, Number, Numeric, Reference, Variable }
import ./grouping { SelectedCode, SelectedCodes, SiteCodes }
import ./names { Key, Label }

pub type Crop = wheat | barley | oats | rye | maize | vines

pub fn crop_variable() -> Variable {
  categories: Reference = Map.of(Crop.all, crop => (Key(crop.name), Label(crop.name)))
  :categorical(Categorical { label: "Crop", categories })
}

pub fn size_variable() -> Variable { :numeric(Numeric { label: "Size", unit: "ha" }) }

// A code for one to three crops. Wider ones would merge everything in most generated cases.
pub type CropCode = one(Crop) | two(Crop, Crop) | three(Crop, Crop, Crop) | refusal

pub fn CropCode.crops(self) -> List<Crop> {
  match self {
    :one(a) => [a]
    :two(a, b) => [a, b]
    :three(a, b, c) => [a, b, c]
    :refusal => []
  }
}

pub fn CropCode.meaning(self) -> Meaning {
  if self is :refusal {
    :missing(:refused)
  } else {
    :categories(@crops().map(crop => Key(crop.name)))
  }
}

pub type Edge = Int where 0 <= it <= 7
pub type Width = Int where 1 <= it <= 3

// A band of whole numbers. It's open below if it begins at 0, and open above if it reaches 8.
pub data SizeCode { from: Edge, width: Width }

pub fn SizeCode.has(self, n: Int) -> Bool { @from <= n < @from + @width }

pub fn SizeCode.meaning(self) -> Meaning {
  below = @from + @width
  :band(Band {
    from: if @from == 0 { none } else { Number.units(@from * 1_000_000) },
    below: if below >= 8 { none } else { Number.units(below * 1_000_000) },
  })
}

pub fn site_key(at: Int) -> Key { "s{at}" }
pub fn code_name(at: Int) -> CodeName { "c{at}" }

// Names the sites and their codes by position. A site with no codes doesn't collect the variable.
pub fn site_codes(codebooks: [List<Meaning>]) -> SiteCodes {
  var all = SiteCodes()
  for site, meanings in codebooks {
    var codes = SelectedCodes()
    for at, means in meanings {
      codes[code_name(at)] = SelectedCode { means, is_set_aside: false }
    }

    if not codes.is_empty() { all[site_key(site)] = codes }
  }

  all
}

pub fn crop_codes(codebooks: [List<CropCode>]) -> SiteCodes {
  site_codes(codebooks.map(codes => codes.map(code => code.meaning())))
}

pub fn size_codes(codebooks: [List<SizeCode>]) -> SiteCodes {
  site_codes(codebooks.map(codes => codes.map(code => code.meaning())))
}

// A site and one of its codes, by position.
pub type Position = Int where 0 <= it <= 3
pub data Pick { site: Position, code: Position }

// Names the picked codes, where there are such.
pub fn naming(codes: SiteCodes, picks: [Pick]) -> SiteCodes {
  var all = copy codes
  for pick in picks {
    edit own = all.get(site_key(pick.site)) else continue
    edit code = own.get(code_name(pick.code)) else continue
    code.is_set_aside = true
  }

  all
}
