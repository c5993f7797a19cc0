// Works out the pooled categories of one variable, and where each site's codes go among them. It
// turns codes into the plain numbers that sets.stet and bands.stet work on, and back.
import json { Json }
import ./bands { Span }
import ./codebook { Band, CodeName, Codes, Number, Reason, Reference, Variable }
import ./names { Key }
import ./sets

pub type Missing =
  | refused
  | dont_know
  | not_applicable
  | not_answered   // The site has codes for the variable, and the record has none of them.
  | not_collected  // The site has no codes for the variable.

// Where an answer is counted. A category is given by its position.
pub type Place = category(Size) | missing(Missing)
pub Place is Json { tag = :untagged }

// Categories come first, and then the kinds of missing answer.
pub fn Place.rank(self) -> (Int, Int) {
  match self {
    :category(position) => (0, position)
    :missing(kind) => (1, Int(kind))
  }
}

// `codes` has each site's codes that are pooled here. A site that isn't listed has no way to report
// this category, so its count of 0 isn't an observation.
pub data Category is Json {
  label: Text,
  reference: List<Key>? = none,
  band: Band? = none,
  codes: Map<Key, List<CodeName>> = Map(),
}

// The codes of each selected site that collects the variable.
pub type SiteCodes = Map<Key, Codes>

// A code that gives an answer, and the position of its category.
pub data Placed { site: Key, name: CodeName, category: Size }

// What each such code covers.
pub type Shapes = sets(Sets) | spans(List<Span>)

// `placed` and `shapes` have the same codes, in the same order.
pub type Grouping {
  pub readonly categories: List<Category>,
  pub readonly placed: List<Placed>,
  pub readonly shapes: Shapes,
  places: Map<Key, Map<CodeName, Place>>,
}

pub fn Grouping.new(variable: Variable, sites: SiteCodes) -> Grouping {
  match variable {
    :categorical(defined) => {
      numbered = as_sets(defined.categories, sites)
      pooled = number_groups(sets.group(numbered.size, numbered.codes))
      positions = numbered.codes.map(code => pooled[code[0]])
      assemble(name_groups(defined.categories, pooled), sites, positions, :sets(numbered))
    }
    :numeric(defined) => {
      spans = as_spans(sites)
      merged = bands.merge(spans)
      positions = spans.map(span => bands.position(merged, span))
      categories = merged.map(span => name_band(to_band(span), defined.unit))
      assemble(categories, sites, positions, :spans(spans))
    }
  }
}

pub fn Grouping.place(self, site: Str, answer: CodeName?) -> Place {
  places = @places.get(site) else return :missing(:not_collected)
  code = answer else return :missing(:not_answered)
  places.get(code) else panic("a saved answer is one of its site's codes")
}

// `positions` has the category of each code that isn't a missing answer, in the order of `sites`.
fn assemble(
  take categories: List<Category>,
  sites: SiteCodes,
  positions: [Size],
  take shapes: Shapes,
) -> Grouping {
  var places = Map<Key, Map<CodeName, Place>>(), placed = List<Placed>()
  for site, codes in sites {
    edit own = places.get_or_insert(site, Map())
    for name, code in codes {
      if code.means is :missing(reason) {
        own[name] = :missing(stated(reason))
      } else {
        category = positions[placed.size]
        own[name] = :category(category)
        categories[category].codes.get_or_insert(site, []).push(name)
        placed.push(Placed { site, name, category })
      }
    }
  }

  Grouping { categories, placed, shapes, places }
}

table stated(reason: Reason) -> Missing {
  :refused        => :refused
  :dont_know      => :dont_know
  :not_applicable => :not_applicable
}

// ### Sets of reference categories

pub type Sets { pub readonly size: u16, pub readonly codes: List<List<Size>> }
  claim sets.is_in_range(@codes, @size)

fn as_sets(reference: Reference, sites: SiteCodes) -> Sets {
  var numbers = Map<Key, Size>(), numbered = List<List<Size>>()
  for at, key in reference.keys() {
    invariant every _, number in numbers { number < reference.size }

    numbers[key] = at
  }

  for _, codes in sites {
    for _, code in codes {
      :categories(covered) = code.means else continue
      numbered.push(
        covered.map(key => numbers.get(key) else panic("a saved code fits its variable"))
      )
    }
  }

  Sets { size: u16(reference.size), codes: numbered }
}

// Numbers the groups 0, 1, 2 and so on, in the order that they first appear.
fn number_groups(labels: [Size]) -> List<Size> {
  var numbers = Map<Size, Size>(), numbered = List<Size>()
  for label in labels { numbered.push(numbers.get_or_insert(label, numbers.size)) }
  numbered
}

fn name_groups(reference: Reference, pooled: [Size]) -> List<Category> {
  var groups = Map<Size, List<(Key, Text)>>()
  for at, entry in reference.entry_list() {
    groups.get_or_insert(pooled[at], []).push((entry.key, entry.value))
  }

  groups.map((_, members) => Category {
    label: members.map(member => member.1).join(" + "),
    reference: members.map(member => member.0),
  })
}

// ### Numeric bands

// These are beyond any Number, so they stand for open ends.
const no_low = Int.min_value()
const no_high = Int.max_value()

fn as_spans(sites: SiteCodes) -> List<Span> {
  var spans = List<Span>()
  for _, codes in sites {
    for _, code in codes {
      :band(band) = code.means else continue
      spans.push(Span { low: band.from?.units else no_low, high: band.below?.units else no_high })
    }
  }

  spans
}

fn to_band(span: Span) -> Band {
  Band {
    from: if span.low == no_low { none } else { Number.units(span.low) },
    below: if span.high == no_high { none } else { Number.units(span.high) },
  }
}

fn name_band(band: Band, unit: Str) -> Category {
  label = match (band.from, band.below) {
    (none, none) => "any number of {unit}"
    (none, some(below)) => "under {shown(below)} {unit}"
    (some(from), none) => "{shown(from)} {unit} or more"
    (some(from), some(below)) => "{shown(from)} to under {shown(below)} {unit}"
  }

  Category { label, band }
}

fn shown(number: Number) -> Text { number.text().without_trailing_zeros() }
