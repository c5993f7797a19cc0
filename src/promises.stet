// The terms in which the claims about a grouping are stated. Only claims use them, so they share
// nothing with the code that they judge. A pooled category is described as a code is, by a Meaning.
import ./codebook { Band, CodeName, Meaning, Variable }
import ./grouping { Category, Place, SiteCodes }
import ./names { Key }

// The most items that Stet lets a list have when the program runs. A list in a proof may be longer,
// so a lemma requires this of one that has to be like the program's. It rules out no real input.
pub const max_list_size = 1 << 48

pub spec fn has_key(meaning: Meaning, key: Key) -> Bool {
  meaning is :categories(keys) and keys.has(key)
}

spec fn band_holds(outer: Band, inner: Band) -> Bool {
  (if outer.from is some(low) { inner.from is some(from) and low <= from })
    and (if outer.below is some(high) { inner.below is some(below) and below <= high })
}

spec fn ends_before(a: Band, b: Band) -> Bool {
  a.below is some(end) and b.from is some(start) and end <= start
}

// `outer` has everything that `inner` covers.
pub spec fn holds(outer: Meaning, inner: Meaning) -> Bool {
  match inner {
    :categories(keys) => every key in keys { has_key(outer, key) }
    :band(band) => outer is :band(wider) and band_holds(wider, band)
    :missing(_) => false
  }
}

// They have a reference category or a number in common.
pub spec fn overlap(a: Meaning, b: Meaning) -> Bool {
  match a {
    :categories(keys) => any key in keys { has_key(b, key) }
    :band(band) =>
      b is :band(other) and not ends_before(band, other) and not ends_before(other, band)
    :missing(_) => false
  }
}

pub spec fn are_apart(pooled: [Meaning]) -> Bool {
  every i in 0..pooled.size {
    every j in 0..pooled.size { i == j or not overlap(pooled[i], pooled[j]) }
  }
}

// Each of `fine` lies wholly in one of `coarse`.
pub spec fn fit_in(fine: [Meaning], coarse: [Meaning]) -> Bool {
  every inner in fine {
    any outer in coarse { holds(outer, inner) }
  }
}

// No reference category is left out.
pub spec fn covers(pooled: [Meaning], variable: Variable) -> Bool {
  if variable is :categorical(defined) {
    every key, _ in defined.categories {
      any category in pooled { has_key(category, key) }
    }
  }
}

pub spec fn fits(means: Meaning, variable: Variable) -> Bool {
  match means {
    :categories(keys) => variable is :categorical(defined)
      and every key in keys { defined.categories.has(key) }
    :band(_) => variable is :numeric(_)
    :missing(_) => true
  }
}

// What a site's code means, if it has that code.
pub spec fn meaning_of(codes: SiteCodes, site: Key, name: CodeName) -> Meaning? {
  own = try codes.get(site)
  own.get(name)?.means
}

// What a code covers, unless it's a missing answer or is set aside.
pub spec fn remaining(codes: SiteCodes, site: Key, name: CodeName) -> Meaning? {
  own = try codes.get(site)
  code = try own.get(name)
  if code.is_set_aside or code.means is :missing(_) { none } else { code.means }
}

// What a code covers, if it's set aside, by name or as rare, and isn't a missing answer already.
pub spec fn set_aside(codes: SiteCodes, site: Key, name: CodeName) -> Meaning? {
  own = try codes.get(site)
  code = try own.get(name)
  if code.is_set_aside and code.means is not :missing(_) { code.means } else { none }
}

pub spec fn codes_fit(variable: Variable, codes: SiteCodes) -> Bool {
  every _, own in codes {
    every _, code in own { fits(code.means, variable) }
  }
}

// The answer is left out, or is one of the site's codes.
pub spec fn is_known(codes: SiteCodes, site: Key, answer: CodeName?) -> Bool {
  if answer is some(name) { meaning_of(codes, site, name) is not none }
}

// The categories don't overlap, and each remaining code lies wholly in one.
pub spec fn divides_no_code(pooled: [Meaning], variable: Variable, codes: SiteCodes) -> Bool {
  are_apart(pooled) and covers(pooled, variable) and every site: Key {
    every name: CodeName {
      if remaining(codes, site, name) is some(means) {
        any category in pooled { holds(category, means) }
      }
    }
  }
}

// No other way of dividing no code has a boundary inside one of these categories.
pub spec fn is_finest(pooled: [Meaning], variable: Variable, codes: SiteCodes) -> Bool {
  every other: [Meaning] {
    if divides_no_code(other, variable, codes) { fit_in(pooled, other) }
  }
}

// What the reply says that a category covers. If it has neither a band nor reference categories,
// or has both, it's given a meaning that lies in nothing, which `is_finest` rules out.
pub spec fn extent(category: Category) -> Meaning {
  match (category.reference, category.band) {
    (some(keys), none) if not keys.is_empty() => :categories(keys)
    (none, some(band)) => :band(band)
    else => :missing(:not_applicable)
  }
}

pub spec fn extents(categories: [Category]) -> [Meaning] {
  categories.map(category => extent(category))
}

pub spec fn lists(category: Category, site: Key, name: CodeName) -> Bool {
  category.codes.get(site) is some(names) and names.has(name)
}

// Each category lists the remaining codes that lie in it, and no others.
pub spec fn list_their_codes(categories: [Category], codes: SiteCodes) -> Bool {
  every category in categories {
    every site: Key {
      every name: CodeName {
        lists(category, site, name)
          == (remaining(codes, site, name) is some(means) and holds(extent(category), means))
      }
    }
  }
}

// Where a site's answer has to be counted. It's none for a code that the site doesn't have, or that
// no category holds.
pub spec fn place_of(pooled: [Meaning], codes: SiteCodes, site: Key, answer: CodeName?) -> Place? {
  if not codes.has(site) { return :missing(:not_collected) }
  name = answer else return :missing(:not_answered)
  if set_aside(codes, site, name) is not none { return :missing(:set_aside) }
  match try meaning_of(codes, site, name) {
    :missing(:refused) => :missing(:refused)
    :missing(:dont_know) => :missing(:dont_know)
    :missing(:not_applicable) => :missing(:not_applicable)
    means => :category(try Size.of(try pooled.find_where(category => holds(category, means))))
  }
}

// Categories that are apart can't both hold a code, so a code has only one place.
pub proof fn only_one_holds(pooled: [Meaning], at: Int, means: Meaning) {
  require are_apart(pooled), 0 <= at < pooled.size, holds(pooled[at], means)

  claim every other, category in pooled { holds(category, means) == (other == at) }
  claim pooled.find_where(category => holds(category, means)) == at
}

pub proof fn holders_overlap(a: Meaning, b: Meaning, inner: Meaning) {
  claim if holds(a, inner) and holds(b, inner) { overlap(a, b) }
}
