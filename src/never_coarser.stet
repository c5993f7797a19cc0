// The rule that dropping a site, or naming another code, never makes the grouping coarser.
//
// The program never calls these functions. Each makes the calls that the rule is about, returns
// whether the rule held, and claims that it always does. They can't be `proof fn`s, since those
// can't edit a value, and they return `ProofOnly<Bool>`, since only a proof can use a `spec fn`.
import ./codebook { CodeName, Meaning, Variable }
import ./counting { SiteRows }
import ./grouping { Grouping, SiteCodes }
import ./names { Key }
import ./pool { Selected }
import ./promises { divides_no_code, extents, fit_in, is_finest, max_list_size, remaining }
import ./rarity { BasisPoints }

// Two requests have the same `rare`, and the second has only `kept_codes`, and none of the
// `dropped` sites' records. Then each of its categories lies within one of the first's.
//
// The variable may have sets or bands, and a request without `rare` is one where it's 0.
pub fn grouping_is_never_coarser(
  selected: Selected,
  site_rows: SiteRows,
  at: Size,
  rare: BasisPoints,
  dropped: Set<Key>,
  kept_codes: SiteCodes,
) -> ProofOnly<Bool> {
  proved require are_among(kept_codes, selected.codes)
  proved require every site in dropped { not kept_codes.has(site) }

  claim result

  kept = Selected { ..selected, codes: kept_codes }
  kept_rows = site_rows.filter((site, _) => not dropped.has(site))
  var all = copy selected, fewer = copy kept
  rarity.set_rare_aside_in(edit all, site_rows, at, rare)
  rarity.set_rare_aside_in(edit fewer, kept_rows, at, rare)
  (larger, smaller) = (Grouping(all.variable, all.codes), Grouping(fewer.variable, fewer.codes))
  proof fewer_codes_are_finer(
    all.variable,
    all.codes,
    fewer.codes,
    extents(larger.categories),
    extents(smaller.categories),
  )
  proof_only(fit_in(extents(smaller.categories), extents(larger.categories)))
}

// Dropping any sites, naming a code, or doing both gives `kept_codes` such as the rule requires.
pub fn dropping_or_naming_leaves_fewer(
  all: SiteCodes,
  dropped: Set<Key>,
  named: (Key, CodeName)?,
) -> ProofOnly<Bool> {
  claim result

  var kept = all.filter((site, _) => not dropped.has(site))
  if named is some((site, name))
      and edit kept.get(site) is some(own)
      and edit own.get(name) is some(code) {
    code.is_set_aside = true
  }

  proof_only(are_among(kept, all) and every site in dropped { not kept.has(site) })
}

// Each code that remains in `kept` also remains in `all`, with the same meaning.
pub spec fn are_among(kept: SiteCodes, all: SiteCodes) -> Bool {
  every site: Key {
    every name: CodeName {
      if remaining(kept, site, name) is some(means) { remaining(all, site, name) == means }
    }
  }
}

// Whatever divides none of the remaining codes also divides none of fewer.
proof fn fewer_codes_are_finer(
  variable: Variable,
  all: SiteCodes,
  kept: SiteCodes,
  larger: [Meaning],
  smaller: [Meaning],
) {
  require are_among(kept, all)
  require larger.size <= max_list_size,
    divides_no_code(larger, variable, all),
    is_finest(smaller, variable, kept)

  claim fit_in(smaller, larger)

  // So `larger` is one of the groupings that `smaller` is the finest of.
  prove divides_no_code(larger, variable, kept)
}
