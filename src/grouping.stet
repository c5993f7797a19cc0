// Works out the pooled categories of one variable, and where each site's codes go among them.
import json { Json }
import ./codebook { Band, CodeName, Meaning, Number, Reason, Variable }
import ./merging { Shapes }
import ./names { Key }
import ./promises {
  divides_no_code, extent, extents, fit_in, is_finest, list_their_codes, lists, meaning_of,
  place_of, remaining,
}

pub type Missing =
  | refused
  | dont_know
  | not_applicable
  | not_answered   // The site has codes for the variable, and the record has none of them.
  | not_collected  // The site has no codes for the variable.
  | set_aside      // The analyst named the code in an `aside`, or it's rare.

// Where an answer is counted. A category is given by its position.
pub type Place = category(Size) | missing(Missing)
pub Place is Json { tag = :untagged }

// Categories come first, and then the kinds of missing answer.
pub fn Place.rank(self) -> (Int, Int) {
  match self {
    :category(position) => (0, position)
    :missing(kind) => (1, Int(kind))
  }
}

// `codes` has each site's codes that are pooled here. A site that isn't listed has no way to report
// this category, so its count of 0 isn't an observation.
pub data Category is Json {
  label: Text,
  reference: List<Key>? = none,
  band: Band? = none,
  codes: Map<Key, List<CodeName>> = Map(),
}

// A site's code in one request. It's set aside if the analyst named it in an `aside`, or it's rare.
pub data SelectedCode { means: Meaning, is_set_aside: Bool }
pub type SelectedCodes = Map<CodeName, SelectedCode>

// Returns none for a code that's pooled. One that already means a missing answer keeps its kind.
pub fn SelectedCode.missing(self) -> Missing? {
  if @means is :missing(reason) {
    stated(reason)
  } else if @is_set_aside {
    :set_aside
  } else {
    none
  }
}

// The codes of each selected site that collects the variable.
pub type SiteCodes = Map<Key, SelectedCodes>

// A code that gives an answer, and the position of its category.
pub data Placed { site: Key, name: CodeName, category: Size }

// Two things are held twice here, and the claims below and on `Grouping.new` keep them in step.
// - `categories` is the reply's form, which the claims read. `pooled` is what each of them covers,
//   as a Meaning. bounds.stet needs that form, and making it again would copy every key.
// - `placed` lists the remaining codes in the same order as `shapes`, since the costs and their
//   proofs go by position. `places` finds a code by name, for each of up to 200,000 records, and
//   also has the codes that count as missing.
pub type Grouping {
  pub readonly categories: List<Category>,
  pub readonly pooled: List<Meaning>,
  pub readonly placed: List<Placed>,
  pub readonly shapes: Shapes,
  pub readonly codes: ProofOnly<SiteCodes>,
  places: Places,
}
  claim @pooled == extents(@categories) and promises.are_apart(@pooled)
  claim has_every_place(@places, extents(@categories), @codes)
  claim has_every_code(@places, @codes)

// By site and code.
type Places = Map<Key, Map<CodeName, Place>>

spec fn has_every_place(places: Places, pooled: [Meaning], codes: SiteCodes) -> Bool {
  every site: Key {
    places.has(site) == codes.has(site)
      and if places.get(site) is some(own) {
        every name: CodeName { own.get(name) == place_of(pooled, codes, site, name) }
      }
  }
}

spec fn has_every_code(places: Places, codes: SiteCodes) -> Bool {
  every site, own in places {
    every name: CodeName { meaning_of(codes, site, name) is none or own.has(name) }
  }
}

// `placed` and `shapes`, from which the costs are worked out, have just the remaining codes.
pub spec fn Grouping.has_codes_of(self, variable: Variable, codes: SiteCodes) -> Bool {
  are_placed(@placed, extents(@categories), codes) and any meanings: [Meaning] {
    are_meanings_of(meanings, @placed, codes) and merging.are_shapes_of(@shapes, variable, meanings)
  }
}

spec fn are_meanings_of(meanings: [Meaning], placed: [Placed], codes: SiteCodes) -> Bool {
  meanings.size == placed.size
    and every at, code in placed { remaining(codes, code.site, code.name) == meanings[at] }
}

pub fn Grouping.new(variable: Variable, codes: SiteCodes) -> Grouping {
  // No remaining code is divided between two pooled categories.
  claim divides_no_code(extents(result.categories), variable, codes)

  // Nothing is merged unless the remaining codes force it.
  claim is_finest(extents(result.categories), variable, codes)
  claim list_their_codes(result.categories, codes)
  claim identical(result.codes, codes)
  claim result.has_codes_of(variable, codes)
  claim if promises.codes_fit(variable, codes) { merging.misfit never called }

  (names, meanings) = answer_codes(codes)
  merged = merging.merge(variable, meanings)
  placed = List.filled_by(names.size, at => Placed {
    site: names[at].0,
    name: names[at].1,
    category: merged.positions[at],
  })

  members = members_of(merged.pooled.size, placed)
  categories =
    List.filled_by(merged.pooled.size, at => describe(variable, merged.pooled[at], members[at]))
  prove extents(categories) == merged.pooled
  prove divides_no_code(merged.pooled, variable, codes)
  prove every other: [Meaning] {
    if divides_no_code(other, variable, codes) { fit_in(meanings, other) }
  }

  prove is_finest(merged.pooled, variable, codes)
  prove are_placed(placed, merged.pooled, codes)
  prove are_meanings_of(meanings, placed, codes)
  proof placed_codes_are_listed(categories, placed, codes)
  Grouping {
    categories,
    places: places_of(proof_only(merged.pooled), codes, placed),
    pooled: merged.pooled,
    placed,
    shapes: merged.shapes,
    codes: proof_only(codes),
  }
}

pub fn Grouping.place(self, site: Key, answer: CodeName?) -> Place {
  claim result == place_of(extents(@categories), @codes, site, answer)
  claim if promises.is_known(@codes, site, answer) { unknown_answer never called }

  places = @places.get(site) else return :missing(:not_collected)
  code = answer else return :missing(:not_answered)
  places.get(code) else unknown_answer()
}

pub fn unknown_answer() -> never { panic("a saved answer is one of its site's codes") }

// Returns the site and name of each code that isn't a missing answer, and what it means.
fn answer_codes(codes: SiteCodes) -> (List<(Key, CodeName)>, List<Meaning>) {
  claim are_answer_codes(result.0, result.1, codes)
  claim every site, own in codes {
    every name, code in own { code.missing() is not none or result.0.has((site, name)) }
  }

  var names = List<(Key, CodeName)>(), meanings = List<Meaning>()
  for site, own in codes {
    for name, code in own {
      if code.missing() is not none { continue }
      names.push((site, name))
      meanings.push(code.means)
    }
  }

  (names, meanings)
}

spec fn are_answer_codes(names: [(Key, CodeName)], meanings: [Meaning], codes: SiteCodes) -> Bool {
  names.size == meanings.size and every at, means in meanings {
    means is not :missing(_) and remaining(codes, names[at].0, names[at].1) == means
  }
}

// `placed` has every remaining code, each in the one category that holds it.
spec fn are_placed(placed: [Placed], pooled: [Meaning], codes: SiteCodes) -> Bool {
  promises.are_apart(pooled)
    and (every code in placed {
      code.category < pooled.size
        and remaining(codes, code.site, code.name) is some(means)
        and promises.holds(pooled[code.category], means)
    })
    and every site, own in codes {
      every name, _ in own {
        remaining(codes, site, name) is none
          or any each in placed { each.site == site and each.name == name }
      }
    }
}

spec fn has_code(codes: Map<Key, List<CodeName>>, site: Key, name: CodeName) -> Bool {
  codes.get(site) is some(names) and names.has(name)
}

spec fn has_just_those_at(
  codes: Map<Key, List<CodeName>>,
  category: Int,
  placed: [Placed],
) -> Bool {
  every site: Key {
    every name: CodeName {
      has_code(codes, site, name) == any code in placed {
        code.site == site and code.name == name and code.category == category
      }
    }
  }
}

// Returns each site's codes in each of `size` categories.
fn members_of(size: Size, placed: [Placed]) -> List<Map<Key, List<CodeName>>> {
  claim result.size == size
  claim every category, codes in result { has_just_those_at(codes, category, placed) }

  var members = List.filled(size, Map<Key, List<CodeName>>())
  for done, code in placed {
    invariant every category, codes in members {
      has_just_those_at(codes, category, placed[..done])
    }

    members[code.category].get_or_insert(code.site, []).push(code.name)
  }

  members
}

proof fn placed_codes_are_listed(categories: [Category], placed: [Placed], codes: SiteCodes) {
  require are_placed(placed, extents(categories), codes)
  require every at, category in categories { has_just_those_at(category.codes, at, placed) }

  claim list_their_codes(categories, codes)

  prove every code in placed {
    if meaning_of(codes, code.site, code.name) is some(means) {
      every at, category in categories {
        promises.holds(extent(category), means) == (at == code.category)
      }
    }
  }

  prove every site: Key {
    every name: CodeName {
      if remaining(codes, site, name) is not none {
        any code in placed { code.site == site and code.name == name }
      }
    }
  }
}

fn places_of(pooled: ProofOnly<List<Meaning>>, codes: SiteCodes, placed: [Placed]) -> Places {
  proved require are_placed(placed, pooled, codes)

  claim has_every_place(result, pooled, codes)
  claim has_every_code(result, codes)

  var places = Map<Key, Map<CodeName, Place>>()
  for site, own in codes {
    invariant every key, found in places {
      codes.get(key) is some(its) and has_missing_places(found, its)
    }

    places[site] = missing_places(own)
  }

  for done, code in placed {
    invariant every site: Key { places.has(site) == codes.has(site) }
    invariant every site, own in places {
      every name: CodeName {
        own.get(name) == place_of(pooled, codes, site, name)
          or any later in placed[done..] { later.site == site and later.name == name }
      }
    }

    prove place_of(pooled, codes, code.site, code.name) == Place.category(code.category) by {
      if meaning_of(codes, code.site, code.name) is some(means) {
        promises.only_one_holds(pooled, code.category, means)
      }
    }

    places[code.site][code.name] = :category(code.category)
  }

  places
}

spec fn has_missing_places(places: Map<CodeName, Place>, own: SelectedCodes) -> Bool {
  every name: CodeName {
    if own.get(name) is some(code) and code.missing() is some(kind) {
      places.get(name) == Place.missing(kind)
    } else {
      not places.has(name)
    }
  }
}

fn missing_places(own: SelectedCodes) -> Map<CodeName, Place> {
  claim has_missing_places(result, own)

  var places = Map<CodeName, Place>()
  for name, code in own {
    if code.missing() is some(kind) { places[name] = :missing(kind) }
  }

  places
}

table stated(reason: Reason) -> Missing {
  :refused        => :refused
  :dont_know      => :dont_know
  :not_applicable => :not_applicable
}

fn describe(variable: Variable, pooled: Meaning, codes: Map<Key, List<CodeName>>) -> Category {
  claim extent(result) == pooled and identical(result.codes, codes)

  match (variable, pooled) {
    (:categorical(defined), :categories(keys)) => Category {
      label: keys.map(key => defined.categories[key]).join(" + "),
      reference: keys,
      codes,
    }
    (:numeric(defined), :band(band)) => Category {
      label: name_band(band, defined.unit),
      band,
      codes,
    }
    else => panic("a pooled category fits its variable")
  }
}

fn name_band(band: Band, unit: Str) -> Text {
  match (band.from, band.below) {
    (none, none) => "any number of {unit}"
    (none, some(below)) => "under {shown(below)} {unit}"
    (some(from), none) => "{shown(from)} {unit} or more"
    (some(from), some(below)) => "{shown(from)} to under {shown(below)} {unit}"
  }
}

fn shown(number: Number) -> Text { number.text().without_trailing_zeros() }
