// Why a bound holds whatever the answers that were set aside really were.
part of bounds

// What each record's answer really was, by its site and its position there. A number is given as a
// band that's as narrow as can be.
pub type Truth = Map<(Key, Int), Meaning>

// The record's answer was set aside, and really lay both within its code and in the category.
spec fn really_joins(
  truth: Truth,
  category: Meaning,
  codes: SiteCodes,
  site: Key,
  rows: [Row],
  i: Int,
  at: Int,
) -> Bool {
  rows.get(i) is some(row)
    and answer_set_aside(codes, site, row, at) is some(means)
    and truth.get((site, i)) is some(real)
    and holds(means, real)
    and holds(category, real)
}

spec fn count_really_joining(
  truth: Truth,
  category: Meaning,
  codes: SiteCodes,
  site: Key,
  rows: [Row],
  at: Int,
) -> Int {
  range_list(0, rows.size).count(i => really_joins(truth, category, codes, site, rows, i, at))
}

// Whatever the answers set aside really were, no more than `margin` of them were in the category.
pub spec fn is_margin_enough(
  margin: Int,
  category: Meaning,
  codes: SiteCodes,
  site_rows: SiteRows,
  at: Int,
) -> Bool {
  every truth: Truth {
    codes.entry_list().sum(
      site => count_really_joining(
        truth,
        category,
        codes,
        site.key,
        site_rows.get(site.key) else [],
        at,
      )
    ) <= margin
  }
}

pub proof fn overlaps_are_margin_enough(
  category: Meaning,
  codes: SiteCodes,
  site_rows: SiteRows,
  at: Int,
) {
  claim is_margin_enough(
    total_could_join(category, codes, site_rows, at),
    category,
    codes,
    site_rows,
    at,
  )

  prove every truth: Truth {
    codes.entry_list().sum(
      site => count_really_joining(
        truth,
        category,
        codes,
        site.key,
        site_rows.get(site.key) else [],
        at,
      )
    ) <= total_could_join(category, codes, site_rows, at)
  } by {
    prove every site in codes.entry_list() {
      count_really_joining(truth, category, codes, site.key, site_rows.get(site.key) else [], at)
        <= count_could_join(category, codes, site.key, site_rows.get(site.key) else [], at)
    } by {
      real_answers_overlap(
        truth,
        category,
        codes,
        site.key,
        site_rows.get(site.key) else [],
        at,
        (site_rows.get(site.key) else []).size,
      )
    }
  }
}

proof fn real_answers_overlap(
  truth: Truth,
  category: Meaning,
  codes: SiteCodes,
  site: Key,
  rows: [Row],
  at: Int,
  done: Int,
) {
  require 0 <= done <= rows.size

  claim range_list(0, done).count(i => really_joins(truth, category, codes, site, rows, i, at))
    <= count_could_join(category, codes, site, rows[..done], at)

  if done > 0 {
    real_answers_overlap(truth, category, codes, site, rows, at, done - 1)
    if truth.get((site, done - 1)) is some(real)
        and answer_set_aside(codes, site, rows[done - 1], at) is some(means) {
      promises.holders_overlap(means, category, real)
    }
  }
}
