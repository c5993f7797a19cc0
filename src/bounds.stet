// Works out how far the answers that were set aside could raise each category's count.
part real_answers

import ./bands { Ends, Span, reaches }
import ./codebook { CodeName, Meaning }
import ./counting { Row, SiteRows }
import ./grouping { Grouping, SelectedCodes, SiteCodes }
import ./merging { is_span_of }
import ./names { Key }
import ./promises { are_apart, has_key, holds, overlap, set_aside }
import ./usage { Usage }

// ### Terms for the claims

// What the record's code covers, if its answer to the variable at `at` was set aside.
spec fn answer_set_aside(codes: SiteCodes, site: Key, row: Row, at: Int) -> Meaning? {
  set_aside(codes, site, try (try row.get(at)))
}

spec fn could_join(category: Meaning, codes: SiteCodes, site: Key, row: Row, at: Int) -> Bool {
  answer_set_aside(codes, site, row, at) is some(means) and overlap(means, category)
}

spec fn count_could_join(
  category: Meaning,
  codes: SiteCodes,
  site: Key,
  rows: [Row],
  at: Int,
) -> Int {
  rows.count(row => could_join(category, codes, site, row, at))
}

// The number of records set aside whose code has something in common with the category.
pub spec fn total_could_join(
  category: Meaning,
  codes: SiteCodes,
  site_rows: SiteRows,
  at: Int,
) -> Int {
  codes.entry_list()
    .sum(site => count_could_join(category, codes, site.key, site_rows.get(site.key) else [], at))
}

// A code that's set aside.
data AsideCode { means: Meaning, records: Size }

spec fn overlapping(all: [AsideCode], category: Meaning) -> Int {
  all.sum(code => if overlap(code.means, category) { code.records } else { 0 })
}

// ### Counting

// Returns each category's margin: how many of the records set aside could belong in it.
pub fn margins(grouping: Grouping, codes: SiteCodes, used: Usage) -> List<Int> {
  claim result.size == grouping.pooled.size and every at, category in grouping.pooled {
    result[at] == total_could_join(category, codes, used.site_rows, used.at)
  }

  claim merging.misfit never called

  all = codes_set_aside(codes, used)
  (by_key, ends) = (sharing_a_key(grouping.pooled, all), Ends(spans_of(all)))
  List.filled_by(grouping.pooled.size, at => match grouping.pooled[at] {
    :band(_) => {
      span = merging.as_span(grouping.pooled[at])
      ends.reaching(span.low, span.high)
    }
    else => by_key[at]
  })
}

fn codes_set_aside(codes: SiteCodes, used: Usage) -> List<AsideCode> {
  claim every category: Meaning {
    overlapping(result, category) == total_could_join(category, codes, used.site_rows, used.at)
  }

  var all = List<AsideCode>()
  for site, own in codes {
    spec done = codes.entry_list()[..codes.size - _rest.size()]

    invariant every category: Meaning {
      overlapping(all, category) == done.sum(
        each => count_could_join(
          category,
          codes,
          each.key,
          used.site_rows.get(each.key) else [],
          used.at,
        )
      )
    }

    all.append(codes_set_aside_at(proof_only(codes), site, own, used))
  }

  all
}

fn codes_set_aside_at(
  codes: ProofOnly<SiteCodes>,
  site: Key,
  own: SelectedCodes,
  used: Usage,
) -> List<AsideCode> {
  proved require codes.get(site) is some(same) and identical(same, own)

  claim every category: Meaning {
    overlapping(result, category)
      == count_could_join(category, codes, site, used.site_rows.get(site) else [], used.at)
  }

  spec rows = used.site_rows.get(site) else []
  spec var seen = List<CodeName>()
  var all = List<AsideCode>()
  for name, code in own {
    invariant every each: CodeName { seen.has(each) == (own.has(each) and not _rest.has(each)) }
    invariant every category: Meaning {
      overlapping(all, category) == joining_by(seen, category, codes, site, rows, used.at)
    }

    prove every category: Meaning {
      joining_by(seen + [name], category, codes, site, rows, used.at)
        == joining_by(seen, category, codes, site, rows, used.at)
          + if set_aside(codes, site, name) is some(means) and overlap(means, category) {
            rows.count(row => usage.has_answer(row, used.at, name))
          } else {
            0
          }
    } by {
      one_more_code(seen, name, category, codes, site, rows, used.at)
    }

    spec seen = seen + [name]
    if code.missing() == :set_aside {
      all.push(AsideCode { means: code.means, records: used.records(site, name) })
    }
  }

  all
}

// Counts the records that could join the category, among those that have one of these codes.
spec fn joining_by(
  names: [CodeName],
  category: Meaning,
  codes: SiteCodes,
  site: Key,
  rows: [Row],
  at: Int,
) -> Int {
  rows.count(
    row => could_join(category, codes, site, row, at)
      and row.get(at) is some(some(name))
      and names.has(name)
  )
}

proof fn one_more_code(
  names: [CodeName],
  name: CodeName,
  category: Meaning,
  codes: SiteCodes,
  site: Key,
  rows: [Row],
  at: Int,
) {
  require not names.has(name)

  claim joining_by(names + [name], category, codes, site, rows, at)
    == joining_by(names, category, codes, site, rows, at)
      + if set_aside(codes, site, name) is some(means) and overlap(means, category) {
        rows.count(row => usage.has_answer(row, at, name))
      } else {
        0
      }

  if rows.size > 0 {
    one_more_code(names, name, category, codes, site, rows[..rows.size - 1], at)
  }
}

// Counts the records whose code has one of each category's reference categories.
fn sharing_a_key(pooled: [Meaning], all: [AsideCode]) -> List<Int> {
  proved require are_apart(pooled)

  claim result.size == pooled.size and every at, category in pooled {
    category is :band(_) or result[at] == overlapping(all, category)
  }

  homes = homes_of(pooled)
  var counts = List.filled(pooled.size, 0)
  for done, code in all {
    invariant counts.size == pooled.size and every at, category in pooled {
      category is :band(_) or counts[at] == overlapping(all[..done], category)
    }

    :categories(keys) = code.means else continue
    touched = Set.of(keys.filter_map(key => copy homes.get(key)))
    prove every at, category in pooled { touched.has(at) == overlap(code.means, category) }
    add_to_each(edit counts, touched, code.records)
  }

  counts
}

fn add_to_each(edit counts: List<Int>, positions: Set<Size>, records: Int) {
  claim counts.size == (old counts).size and every at, count in counts {
    count == (old counts)[at] + if positions.has(at) { records } else { 0 }
  }

  for position in positions {
    invariant counts.size == (old counts).size and every at, count in counts {
      count == (old counts)[at] + if positions.has(at) and not _rest.has(at) { records } else { 0 }
    }

    counts[position] += records
  }
}

// Returns the position of the category that has each reference category.
fn homes_of(pooled: [Meaning]) -> Map<Key, Size> {
  proved require are_apart(pooled)

  claim every at, category in pooled {
    every key: Key { (result.get(key) == at) == has_key(category, key) }
  }

  var homes = Map<Key, Size>()
  for at, category in pooled {
    invariant every key, home in homes { home < at and has_key(pooled[home], key) }

    :categories(keys) = category else continue
    for done, key in keys {
      invariant every earlier in pooled[..at] {
        every each: Key {
          if has_key(earlier, each) { homes.has(each) }
        }
      }

      invariant every each in keys[..done] { homes.has(each) }

      homes[key] = at
    }
  }

  homes
}

// Returns a span for each record whose code is a band.
fn spans_of(all: [AsideCode]) -> List<Span> {
  claim every category: Meaning {
    every band: Span {
      if is_span_of(band, category) {
        result.count(span => reaches(span, band.low, band.high)) == overlapping(all, category)
      }
    }
  }

  claim merging.misfit never called

  var spans = List<Span>()
  for done, code in all {
    invariant every category: Meaning {
      every band: Span {
        if is_span_of(band, category) {
          spans.count(span => reaches(span, band.low, band.high))
            == overlapping(all[..done], category)
        }
      }
    }

    if code.means is :band(_) { spans.grow_by(code.records, merging.as_span(code.means)) }
  }

  spans
}
