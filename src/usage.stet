// Counts how many records use each code of one variable.
import ./codebook { CodeName }
import ./counting { Row, SiteRows }
import ./grouping { SelectedCodes, SiteCodes }
import ./names { Key }
import ./promises { set_aside }
import ./tallies { tally }

// A number of records, by site and code.
pub type ByCode = Map<Key, Map<CodeName, Int>>

pub spec fn has_answer(row: Row, at: Int, name: CodeName) -> Bool {
  0 <= at < row.size and row[at] == name
}

// How many of the site's records answer the variable at `at` with this code.
pub spec fn users_of(site_rows: SiteRows, at: Int, site: Key, name: CodeName) -> Int {
  (site_rows.get(site) else []).count(row => has_answer(row, at, name))
}

// How often each site gives each answer to the variable at `at`.
pub type Usage {
  counts: Map<Key, Map<CodeName?, Int>>,
  pub readonly site_rows: ProofOnly<SiteRows>,
  pub readonly at: ProofOnly<Size>,
}
  claim every site: Key {
    every name: CodeName {
      (@counts.get(site)?.get(name) else 0) == users_of(@site_rows, @at, site, name)
    }
  }

pub fn Usage.new(site_rows: SiteRows, at: Size) -> Usage {
  claim identical(result.site_rows, site_rows) and result.at == at

  var counts = Map<Key, Map<CodeName?, Int>>()
  for site, rows in site_rows {
    invariant every key: Key {
      every name: CodeName {
        (counts.get(key)?.get(name) else 0)
          == if _rest.has(key) { 0 } else { users_of(site_rows, at, key, name) }
      }
    }

    counts[site] = tally_answers(rows, at)
  }

  Usage { counts, site_rows: proof_only(site_rows), at: proof_only(at) }
}

fn tally_answers(rows: [Row], at: Size) -> Map<CodeName?, Int> {
  claim every name: CodeName {
    (result.get(name) else 0) == rows.count(row => has_answer(row, at, name))
  }

  tally(rows.map(row => row[at]))
}

pub fn Usage.records(self, site: Key, name: CodeName) -> Int {
  claim result == users_of(@site_rows, @at, site, name)

  @counts.get(site)?.get(name) else 0
}

// It has just the codes that are set aside, each with its number of records.
pub spec fn lists_set_aside(
  listed: ByCode,
  codes: SiteCodes,
  site_rows: SiteRows,
  at: Int,
) -> Bool {
  every site: Key {
    every name: CodeName {
      if set_aside(codes, site, name) is none {
        listed.get(site)?.get(name) is none
      } else {
        listed.get(site)?.get(name) is some(count) and count == users_of(site_rows, at, site, name)
      }
    }
  }
}

pub fn Usage.set_aside(self, codes: SiteCodes) -> ByCode {
  claim lists_set_aside(result, codes, @site_rows, @at)

  var listed = ByCode()
  for site, own in codes {
    invariant every key: Key {
      every name: CodeName {
        listed.get(key)?.get(name)
          == if _rest.has(key) or set_aside(codes, key, name) is none {
            none
          } else {
            @records(key, name)
          }
      }
    }

    counts = @set_aside_at(site, own)
    if not counts.is_empty() { listed[site] = counts }
  }

  listed
}

fn Usage.set_aside_at(self, site: Key, own: SelectedCodes) -> Map<CodeName, Int> {
  claim every name: CodeName {
    result.get(name)
      == if own.get(name) is some(code) and code.missing() == :set_aside {
        @records(site, name)
      } else {
        none
      }
  }

  var counts = Map<CodeName, Int>()
  for name, code in own {
    if code.missing() == :set_aside { counts[name] = @records(site, name) }
  }

  counts
}
