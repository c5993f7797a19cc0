// Counts how many records use each code of one variable.
import ./codebook { CodeName }
import ./counting { Row, tally }
import ./grouping { SiteCodes }
import ./names { Key }
import ./promises { given_up }

// A number of records, by site and code.
pub type ByCode = Map<Key, Map<CodeName, Int>>

pub spec fn has_answer(row: Row, at: Int, name: CodeName) -> Bool {
  0 <= at < row.size and row[at] == name
}

// How many of the site's records answer the variable at `at` with this code.
pub spec fn users_of(sites: Map<Key, List<Row>>, at: Int, site: Key, name: CodeName) -> Int {
  (sites.get(site) else []).count(row => has_answer(row, at, name))
}

// By site and answer.
pub type Usage { counts: Map<Key, Map<CodeName?, Int>> }

pub spec fn Usage.is_of(self, sites: Map<Key, List<Row>>, at: Int) -> Bool {
  every site: Key {
    every name: CodeName { @records(site, name) == users_of(sites, at, site, name) }
  }
}

pub fn Usage.new(sites: Map<Key, List<Row>>, at: Size) -> Usage {
  claim result.is_of(sites, at)

  var counts = Map<Key, Map<CodeName?, Int>>()
  for site, rows in sites { counts[site] = tally(rows.map(row => row[at])) }
  Usage { counts }
}

pub fn Usage.records(self, site: Key, name: CodeName) -> Int { @counts.get(site)?.get(name) else 0 }

// It has just the codes that are set aside, each with its number of records.
pub spec fn lists_set_aside(listed: ByCode, codes: SiteCodes, usage: Usage) -> Bool {
  (every _, own in listed { not own.is_empty() }) and every site: Key {
    every name: CodeName {
      listed.get(site)?.get(name)
        == if given_up(codes, site, name) is none { none } else { usage.records(site, name) }
    }
  }
}

pub fn Usage.set_aside(self, codes: SiteCodes) -> ByCode {
  claim lists_set_aside(result, codes, self)

  var listed = ByCode()
  for site, own in codes {
    var counts = Map<CodeName, Int>()
    for name, code in own {
      if code.missing() == :set_aside { counts[name] = @records(site, name) }
    }

    if not counts.is_empty() { listed[site] = counts }
  }

  listed
}
