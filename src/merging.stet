// Merges what the codes mean into pooled categories. It turns them into the plain numbers that
// sets.stet and bands.stet work on, and back.
import ./bands { Span }
import ./codebook { Band, Meaning, Number, Reference, Variable }
import ./names { Key }
import ./promises { are_apart, covers, fit_in, fits, has_key, holds, max_list_size }
import ./sets

// What each code covers.
pub type Shapes = sets(Sets) | spans(List<Span>)

// `positions` has the place of each code among `pooled`.
pub data Merged { pooled: List<Meaning>, positions: List<Size>, shapes: Shapes }

pub spec fn keeps_whole(merged: Merged, codes: [Meaning]) -> Bool {
  merged.positions.size == codes.size and every at, position in merged.positions {
    position < merged.pooled.size and holds(merged.pooled[position], codes[at])
  }
}

// The shapes are the codes' own, as numbers.
pub spec fn are_shapes_of(shapes: Shapes, variable: Variable, codes: [Meaning]) -> Bool {
  match shapes {
    :sets(all) => variable is :categorical(defined) and are_sets_of(all, defined.categories, codes)
    :spans(all) => are_spans_of(all, codes)
  }
}

// None of `codes` may be a missing answer.
pub fn merge(variable: Variable, codes: [Meaning]) -> Merged {
  claim are_apart(result.pooled) and covers(result.pooled, variable)
  claim keeps_whole(result, codes) and are_shapes_of(result.shapes, variable, codes)
  claim every other: [Meaning] {
    if are_apart(other) and covers(other, variable) and fit_in(codes, other) {
      fit_in(result.pooled, other)
    }
  }

  claim if every code in codes { fits(code, variable) and code is not :missing(_) } {
    misfit never called
  }

  match variable {
    :categorical(defined) => merge_sets(defined.categories, codes)
    :numeric(_) => merge_bands(codes)
  }
}

pub fn misfit() -> never { panic("a saved code fits its variable") }

// ### Sets of reference categories

pub type Sets { pub readonly size: u16, pub readonly codes: List<List<Size>> }
  claim sets.is_in_range(@codes, @size)

spec fn has_every_key(pooled: [Meaning], reference: Reference) -> Bool {
  every key, _ in reference {
    any category in pooled { has_key(category, key) }
  }
}

spec fn are_sets_of(all: Sets, reference: Reference, codes: [Meaning]) -> Bool {
  all.size == reference.size
    and all.codes.size == codes.size
    and every at, code in codes { is_numbered(code, reference.keys(), all.codes[at]) }
}

fn merge_sets(reference: Reference, codes: [Meaning]) -> Merged {
  claim result.shapes is :sets(all) and are_sets_of(all, reference, codes)
  claim are_apart(result.pooled) and has_every_key(result.pooled, reference)
  claim keeps_whole(result, codes)
  claim every other: [Meaning] {
    if are_apart(other) and has_every_key(other, reference) and fit_in(codes, other) {
      fit_in(result.pooled, other)
    }
  }

  numbered = Sets { size: u16(reference.size), codes: codes.map(code => as_set(reference, code)) }
  labels = sets.group(numbered.size, numbered.codes)
  keys = reference.keys()
  (pooled, homes) = gather(keys, labels)
  prove every other: [Meaning] {
    if are_apart(other) and has_every_key(other, reference) and fit_in(codes, other) {
      fit_in(pooled, other)
    }
  } by {
    spec theirs = labels_in(other, keys)
    labels_divide_no_code(other, keys, codes, numbered.codes)
    prove sets.is_as_fine_as(labels, theirs)
    groups_fit(pooled, keys, homes, other)
  }

  Merged { pooled, positions: numbered.codes.map(code => homes[code[0]]), shapes: :sets(numbered) }
}

// `numbers` has the position of each of the code's categories among `keys`.
spec fn is_numbered(code: Meaning, keys: [Key], numbers: [Size]) -> Bool {
  code is :categories(covered)
    and numbers.size == covered.size
    and every at, number in numbers { number < keys.size and keys[number] == covered[at] }
}

fn as_set(reference: Reference, code: Meaning) -> List<Size> {
  claim is_numbered(code, reference.keys(), result)

  :categories(covered) = code else misfit()
  covered.map(key => Size(reference.position(key) else misfit()))
}

spec fn has_only_its_keys(groups: [Meaning], keys: [Key], homes: [Size]) -> Bool {
  every home, group in groups {
    group is :categories(members) and every key in members {
      any at in 0..keys.size { keys[at] == key and homes.get(at) == home }
    }
  }
}

// Collects the keys that have the same label, in the order that the labels first appear. It also
// returns the position of each key's group.
fn gather(keys: [Key], labels: [Size]) -> (List<Meaning>, List<Size>) {
  proved require keys.size == labels.size

  claim result.1.size == keys.size
  claim every at, home in result.1 { home < result.0.size and has_key(result.0[home], keys[at]) }
  claim every a in 0..keys.size {
    every b in 0..keys.size { (result.1[a] == result.1[b]) == (labels[a] == labels[b]) }
  }

  claim has_only_its_keys(result.0, keys, result.1)

  groups = List.filled_by(keys.size, at => at).group_by(at => labels[at])
  (
    groups.map((_, members) => Meaning.categories(members.map(at => keys[at]))),
    labels.map(label => Size(groups.position(label) else panic("each label has a group"))),
  )
}

// Labels each key with the position of the category that has it.
spec fn labels_in(other: [Meaning], keys: [Key]) -> [Size] {
  require other.size <= max_list_size
  claim result.size == keys.size
  claim every at, key in keys {
    if any category in other { has_key(category, key) } {
      result[at] < other.size and has_key(other[result[at]], key)
    }
  }

  keys.map(key => Size(other.find_where(category => has_key(category, key)) else 0))
}

proof fn labels_divide_no_code(
  other: [Meaning],
  keys: [Key],
  codes: [Meaning],
  numbered: [List<Size>],
) {
  require other.size <= max_list_size,
    are_apart(other),
    fit_in(codes, other),
    numbered.size == codes.size
  require every at, code in codes { is_numbered(code, keys, numbered[at]) }

  claim sets.divides_no_code(labels_in(other, keys), numbered)
}

proof fn groups_fit(groups: [Meaning], keys: [Key], homes: [Size], other: [Meaning]) {
  require other.size <= max_list_size,
    homes.size == keys.size,
    has_only_its_keys(groups, keys, homes)
  require every key in keys {
    any category in other { has_key(category, key) }
  }

  require sets.is_as_fine_as(homes, labels_in(other, keys))

  claim fit_in(groups, other)

  prove every home, group in groups {
    any outer in other { holds(outer, group) }
  } by {
    if group is :categories(members) {
      prove homes.has(home) by { prove members.has(members[0]) }
    }
  }
}

// ### Numeric bands

// These are beyond any Number, so they stand for open ends.
const no_low = Int.min_value()
const no_high = Int.max_value()

spec fn are_spans_of(all: [Span], codes: [Meaning]) -> Bool {
  all.size == codes.size and every at, code in codes { is_span_of(all[at], code) }
}

fn merge_bands(codes: [Meaning]) -> Merged {
  claim result.shapes is :spans(all) and are_spans_of(all, codes)
  claim are_apart(result.pooled)
  claim keeps_whole(result, codes)
  claim every other: [Meaning] {
    if are_apart(other) and fit_in(codes, other) { fit_in(result.pooled, other) }
  }

  spans = codes.map(code => as_span(code))
  merged = bands.merge(spans)
  pooled = merged.map(span => as_band(span))
  prove every other: [Meaning] {
    if are_apart(other) and fit_in(codes, other) { fit_in(pooled, other) }
  } by {
    prove every at, band in pooled {
      any outer in other { holds(outer, band) }
    } by {
      forced_band_fits(band, merged[at], codes, spans, other)
    }
  }

  Merged {
    pooled,
    positions: spans.map(span => bands.position(merged, span)),
    shapes: :spans(spans),
  }
}

spec fn low_of(band: Band) -> Int {
  if band.from is some(from) { from.units } else { no_low }
}

spec fn high_of(band: Band) -> Int {
  if band.below is some(below) { below.units } else { no_high }
}

pub spec fn is_span_of(span: Span, meaning: Meaning) -> Bool {
  meaning is :band(band) and span.low == low_of(band) and span.high == high_of(band)
}

pub fn as_span(code: Meaning) -> Span {
  claim is_span_of(result, code)

  :band(band) = code else misfit()
  Span { low: band.from?.units else no_low, high: band.below?.units else no_high }
}

fn as_band(span: Span) -> Meaning {
  claim is_span_of(span, result)

  :band(Band {
    from: if span.low == no_low { none } else { Number.units(span.low) },
    below: if span.high == no_high { none } else { Number.units(span.high) },
  })
}

// Any categories that keep every code whole also keep whole a band that those codes force.
proof fn forced_band_fits(
  band: Meaning,
  span: Span,
  codes: [Meaning],
  spans: [Span],
  other: [Meaning],
) {
  require is_span_of(span, band), bands.is_forced(span, spans), spans.size == codes.size
  require every at, code in codes { is_span_of(spans[at], code) }
  require are_apart(other), fit_in(codes, other)

  claim any outer in other { holds(outer, band) }

  // No category ends inside the band, since that would divide a code. So the one that holds the
  // band's start holds all of it.
  prove every outer in other {
    if outer is :band(wider) {
      every at in 0..codes.size { not bands.straddles(spans[at], high_of(wider)) }
    }
  }
}
