// The terms in which the claims about `rare` are stated, and the rules that follow from them.
part of rarity

spec fn is_wide(means: Meaning?) -> Bool {
  means is some(:categories(keys)) and any a in keys {
    any b in keys { a != b }
  }
}

// `users` is less than `rare` hundredths of a percent of `records`.
spec fn are_few(users: Int, records: Int, rare: Int) -> Bool {
  if users == 0 { rare > 0 } else { users * 100 * 100 < rare * records }
}

spec fn records_at(site_rows: SiteRows, site: Key) -> Int { (site_rows.get(site) else []).size }

// The code covers two different reference categories, and few of its own site's records use it.
spec fn is_rare(
  selected: Selected,
  site_rows: SiteRows,
  at: Int,
  site: Key,
  name: CodeName,
  rare: Int,
) -> Bool {
  selected.variable is :categorical(_)
    and is_wide(meaning_of(selected.codes, site, name))
    and are_few(users_of(site_rows, at, site, name), records_at(site_rows, site), rare)
}

spec fn is_set_aside(codes: SiteCodes, site: Key, name: CodeName) -> Bool {
  codes.get(site) is some(own) and own.get(name) is some(code) and code.is_set_aside
}

// They have the same codes, in the same order, and differ only in which are set aside.
spec fn are_alike(a: Selected, b: Selected) -> Bool {
  a.key == b.key
    and identical(a.variable, b.variable)
    and a.codes.keys() == b.codes.keys()
    and every site: Key {
      a.codes.has(site) == b.codes.has(site)
        and if a.codes.get(site) is some(own) and b.codes.get(site) is some(other) {
          own.keys() == other.keys()
            and every name: CodeName { own.get(name)?.means == other.get(name)?.means }
        }
    }
}

// Just the named codes and the rare ones are set aside.
pub spec fn has_rare_set_aside(
  after: Selected,
  before: Selected,
  site_rows: SiteRows,
  at: Int,
  rare: Int,
) -> Bool {
  are_alike(after, before) and every site: Key {
    every name: CodeName {
      is_set_aside(after.codes, site, name)
        == (is_set_aside(before.codes, site, name)
          or is_rare(before, site_rows, at, site, name, rare))
    }
  }
}

pub spec fn have_rare_set_aside(
  after: [Selected],
  before: [Selected],
  site_rows: SiteRows,
  rare: Int,
) -> Bool {
  after.size == before.size
    and every at, each in after { has_rare_set_aside(each, before[at], site_rows, at, rare) }
}

// ### What must always hold

// never_coarser.stet has one more rule, and says why such a function returns `ProofOnly<Bool>`.

// A band, or a code for a single reference category, is set aside only where it was named.
pub proof fn only_wide_codes_go(
  after: Selected,
  before: Selected,
  site_rows: SiteRows,
  at: Int,
  rare: Int,
) {
  require has_rare_set_aside(after, before, site_rows, at, rare)

  claim every site: Key {
    every name: CodeName {
      if set_aside(after.codes, site, name) is some(means)
          and set_aside(before.codes, site, name) is none {
        means is :categories(keys) and any key in keys { key != keys[0] }
      }
    }
  }
}

pub fn raising_rare_brings_no_code_back(
  selected: Selected,
  site_rows: SiteRows,
  at: Size,
  low: BasisPoints,
  high: BasisPoints,
) -> ProofOnly<Bool> {
  require low <= high

  claim result

  var lower = copy selected, higher = copy selected
  set_rare_aside_in(edit lower, site_rows, at, low)
  set_rare_aside_in(edit higher, site_rows, at, high)
  proof_only(
    every site: Key {
      every name: CodeName {
        set_aside(lower.codes, site, name) is none
          or set_aside(higher.codes, site, name) is not none
      }
    }
  )
}

// Two requests with the same `rare` have a site's records and one of its codes in common. Whatever
// else they select or name, that code remains in both or in neither.
pub fn rarity_ignores_the_rest(
  first: Selected,
  first_rows: SiteRows,
  second: Selected,
  second_rows: SiteRows,
  at: Size,
  rare: BasisPoints,
  site: Key,
  name: CodeName,
) -> ProofOnly<Bool> {
  proved require identical(first.variable, second.variable)
  proved require first_rows.get(site) == second_rows.get(site)
  proved require remaining(first.codes, site, name) == remaining(second.codes, site, name)

  claim result

  var one = copy first, other = copy second
  set_rare_aside_in(edit one, first_rows, at, rare)
  set_rare_aside_in(edit other, second_rows, at, rare)
  proof_only(remaining(one.codes, site, name) == remaining(other.codes, site, name))
}

// ### A lemma for the code

pub proof fn setting_aside_keeps_meanings(
  after: [Selected],
  before: [Selected],
  site_rows: SiteRows,
  rare: Int,
) {
  require have_rare_set_aside(after, before, site_rows, rare)

  claim if pool.is_meaningful(before, site_rows) { pool.is_meaningful(after, site_rows) }
}
