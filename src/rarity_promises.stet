// The terms in which the claims about `rare` are stated, and the rules that follow from them.
part of rarity

spec fn is_wide(means: Meaning?) -> Bool {
  means is some(:categories(keys)) and any a in keys {
    any b in keys { a != b }
  }
}

// The code covers two different reference categories, and the analyst didn't name it.
spec fn can_be_rare(selected: Selected, site: Key, name: CodeName) -> Bool {
  selected.variable is :categorical(_) and is_wide(remaining(selected.codes, site, name))
}

// `users` is less than `rare` hundredths of a percent of `records`.
spec fn are_few(users: Int, records: Int, rare: Int) -> Bool {
  if users == 0 { rare > 0 } else { users * 100 * 100 < rare * records }
}

spec fn records_at(sites: Rows, site: Key) -> Int { (sites.get(site) else []).size }
spec fn records_in(sites: Rows) -> Int { sites.values().sum(rows => rows.size) }

spec fn is_rare(
  selected: Selected,
  sites: Rows,
  at: Int,
  site: Key,
  name: CodeName,
  rare: Int,
) -> Bool {
  can_be_rare(selected, site, name)
    and are_few(users_of(sites, at, site, name), records_in(sites), rare)
}

// It would be rare if its site were selected alone.
spec fn is_rare_alone(
  selected: Selected,
  sites: Rows,
  at: Int,
  site: Key,
  name: CodeName,
  rare: Int,
) -> Bool {
  can_be_rare(selected, site, name)
    and are_few(users_of(sites, at, site, name), records_at(sites, site), rare)
}

spec fn is_whole(pooled: [Meaning], selected: Selected, site: Key, name: CodeName) -> Bool {
  if remaining(selected.codes, site, name) is some(means) {
    any category in pooled { holds(category, means) }
  }
}

// The categories divide only codes that are named or rare.
spec fn divides_only_the_rare(
  pooled: [Meaning],
  selected: Selected,
  sites: Rows,
  at: Int,
  rare: Int,
) -> Bool {
  pooled.size <= 1 << 48
    and are_apart(pooled)
    and covers(pooled, selected.variable)
    and every site: Key {
      every name: CodeName {
        is_rare(selected, sites, at, site, name, rare) or is_whole(pooled, selected, site, name)
      }
    }
}

// It's rare, and either it's rare alone or the codes that aren't rare keep it whole anyway.
spec fn may_go(
  selected: Selected,
  sites: Rows,
  at: Int,
  site: Key,
  name: CodeName,
  rare: Int,
) -> Bool {
  is_rare(selected, sites, at, site, name, rare)
    and (is_rare_alone(selected, sites, at, site, name, rare) or every pooled: [Meaning] {
      if divides_only_the_rare(pooled, selected, sites, at, rare) {
        is_whole(pooled, selected, site, name)
      }
    })
}

spec fn is_marked(codes: SiteCodes, site: Key, name: CodeName) -> Bool {
  codes.get(site) is some(own) and own.get(name) is some(code) and code.is_named
}

// They have the same codes, in the same order, and differ only in which are marked.
spec fn are_alike(a: Selected, b: Selected) -> Bool {
  a.key == b.key
    and identical(a.variable, b.variable)
    and a.codes.keys() == b.codes.keys()
    and every site: Key {
      a.codes.has(site) == b.codes.has(site)
        and if a.codes.get(site) is some(own) and b.codes.get(site) is some(other) {
          own.keys() == other.keys()
            and every name: CodeName { own.get(name)?.means == other.get(name)?.means }
        }
    }
}

// The named codes are marked, and so are those that are rare alone. Any other that's marked may go.
spec fn has_rare_marked(
  after: Selected,
  before: Selected,
  sites: Rows,
  at: Int,
  rare: Int,
) -> Bool {
  are_alike(after, before) and every site: Key {
    every name: CodeName {
      if is_marked(after.codes, site, name) {
        is_marked(before.codes, site, name) or may_go(before, sites, at, site, name, rare)
      } else {
        not is_marked(before.codes, site, name)
          and not is_rare_alone(before, sites, at, site, name, rare)
      }
    }
  }
}

pub spec fn have_rare_marked(
  after: [Selected],
  before: [Selected],
  sites: Rows,
  rare: Int,
) -> Bool {
  after.size == before.size
    and every at, each in after { has_rare_marked(each, before[at], sites, at, rare) }
}

// ### What must always hold

// A band, or a code for a single reference category, is set aside only where it was named.
pub proof fn only_wide_codes_go(
  after: Selected,
  before: Selected,
  sites: Rows,
  at: Int,
  rare: Int,
) {
  require has_rare_marked(after, before, sites, at, rare)

  claim every site: Key {
    every name: CodeName {
      if given_up(after.codes, site, name) is some(means)
          and given_up(before.codes, site, name) is none {
        means is :categories(keys) and any key in keys { key != keys[0] }
      }
    }
  }
}

pub fn raising_rare_brings_no_code_back(
  selected: Selected,
  sites: Rows,
  at: Size,
  low: Share,
  high: Share,
) -> ProofOnly<Bool> {
  require low <= high

  claim result

  var lower = copy selected, higher = copy selected
  mark(edit lower, sites, at, low)
  mark(edit higher, sites, at, high)
  proof_only(
    every site: Key {
      every name: CodeName {
        given_up(lower.codes, site, name) is none or given_up(higher.codes, site, name) is not none
      }
    }
  )
}

// With the same `rare`, after sites are dropped or more codes are named, each category lies within
// one from before. `kept_codes` are those of the second request.
pub fn giving_up_more_never_coarsens(
  selected: Selected,
  sites: Rows,
  at: Size,
  rare: Share,
  dropped: Set<Key>,
  kept_codes: SiteCodes,
) -> ProofOnly<Bool> {
  proved require promises.are_among(kept_codes, selected.codes)
  proved require every site in dropped { not kept_codes.has(site) }

  claim result

  kept = Selected { ..selected, codes: kept_codes }
  kept_sites = sites.filter((site, _) => not dropped.has(site))
  var all = copy selected, fewer = copy kept
  mark(edit all, sites, at, rare)
  mark(edit fewer, kept_sites, at, rare)
  (larger, smaller) = (Grouping(all.variable, all.codes), Grouping(fewer.variable, fewer.codes))
  spec pooled = extents(larger.categories)
  proof keeps_what_a_site_alone_would(all, selected, sites, at, rare, pooled)

  // A code that remains in the smaller selection isn't rare alone, so the larger keeps it whole.
  prove every site: Key {
    every name: CodeName {
      if remaining(fewer.codes, site, name) is some(means) {
        not dropped.has(site)
          and remaining(kept.codes, site, name) == means
          and remaining(selected.codes, site, name) == means
          and not is_rare_alone(kept, kept_sites, at, site, name, rare)
          and not is_rare_alone(selected, sites, at, site, name, rare)
      }
    }
  }

  prove divides_no_code(pooled, fewer.variable, fewer.codes)
  proof_only(fit_in(extents(smaller.categories), pooled))
}

proof fn keeps_what_a_site_alone_would(
  after: Selected,
  before: Selected,
  sites: Rows,
  at: Int,
  rare: Int,
  pooled: [Meaning],
) {
  require has_rare_marked(after, before, sites, at, rare)
  require pooled.size <= 1 << 48, divides_no_code(pooled, after.variable, after.codes)

  claim every site: Key {
    every name: CodeName {
      is_rare_alone(before, sites, at, site, name, rare) or is_whole(pooled, before, site, name)
    }
  }

  prove divides_only_the_rare(pooled, before, sites, at, rare)
}

// ### Lemmas for the code

pub proof fn marking_keeps_meanings(after: [Selected], before: [Selected], sites: Rows, rare: Int) {
  require have_rare_marked(after, before, sites, rare)

  claim if pool.is_meaningful(before, sites) { pool.is_meaningful(after, sites) }
}

// The share is rounded down.
spec fn is_share_of(share: Int, users: Int, records: Int) -> Bool {
  every rare: Share { (share < rare) == are_few(users, records, rare) }
}

spec fn are_wide_codes(
  wide: [WideCode],
  reference: Reference,
  codes: SiteCodes,
  sites: Rows,
  at: Int,
) -> Bool {
  every code in wide {
    remaining(codes, code.site, code.name) is some(means)
      and is_wide(means)
      and merging.is_numbered(means, reference.keys(), code.covered)
      and is_share_of(
        code.of_selection,
        users_of(sites, at, code.site, code.name),
        records_in(sites),
      )
      and is_share_of(
        code.of_site,
        users_of(sites, at, code.site, code.name),
        records_at(sites, code.site),
      )
  }
}

proof fn hidden_code_may_go(
  code: WideCode,
  wide: [WideCode],
  reference: Reference,
  selected: Selected,
  sites: Rows,
  at: Int,
  rare: Share,
) {
  require selected.variable is :categorical(defined) and identical(defined.categories, reference)
  require are_wide_codes(wide, reference, selected.codes, sites, at), wide.has(code)
  require hiding.is_hidden(code, wide), code.of_selection < rare <= code.of_site

  claim may_go(selected, sites, at, code.site, code.name, rare)

  prove every pooled: [Meaning] {
    if divides_only_the_rare(pooled, selected, sites, at, rare) {
      is_whole(pooled, selected, code.site, code.name)
    }
  } by {
    spec labels = merging.labels_in(pooled, reference.keys())
    prove every each in wide {
      sets.keeps_whole(labels, each.covered) == is_whole(pooled, selected, each.site, each.name)
    } by {
      if remaining(selected.codes, each.site, each.name) is some(means) {
        merging.whole_just_if_held(pooled, reference.keys(), means, each.covered)
      }
    }

    prove hiding.keeps_the_common(labels, wide, code.of_site)
  }
}

proof fn rare_alone_is_rare(users: Int, sites: Rows, site: Key) {
  claim every rare: Share {
    if are_few(users, records_at(sites, site), rare) { are_few(users, records_in(sites), rare) }
  }
}
