// Sets aside the codes that few records use, as the `rare` parameter asks.
//
// A code is rare by its share of the selected records. That share grows when other sites are
// dropped, and if the code came back then, the grouping would get coarser. So a rare code stays
// if its own site, selected alone, would keep it, unless other codes merge its categories anyway.
part rarity_promises

import error
import ./codebook { CodeName, Meaning, Reference }
import ./counting { Row }
import ./grouping { Grouping, SiteCodes }
import ./hiding { WideCode }
import ./merging
import ./names { Key }
import ./pool { Selected }
import ./promises {
  are_apart, covers, divides_no_code, extents, fit_in, given_up, holds, remaining,
}
import ./sets
import ./usage { Usage, users_of }

// A part of some records, in hundredths of a percent.
pub type Share = Int where 0 <= it <= whole

pub const whole = 10_000

// The records of each selected site.
pub type Rows = Map<Key, List<Row>>

// ### Reading the parameter

// Leaving `rare` out is the same as 0, which sets nothing aside.
pub fn parse_all(values: [List<u8>]) -> Share {
  match values {
    [] => 0
    [value] => parse(value) else fail refusal("must be 0 to 100, with at most 2 decimal places")
    else => fail refusal("must be given at most once")
  }
}

fn refusal(why: error.Sentence) -> error.Error { error.with_field(error.bad_request(why), "rare") }

fn parse(value: [u8]) -> Share? {
  (percent, places) = value.cut('.')
  hundredths = match places {
    none => 0
    some(digits) if digits.size == 1 => 10 * try digits.parse_digits(10)
    some(digits) if digits.size == 2 => try digits.parse_digits(10)
    else => return none
  }

  Share.of(100 * (try percent.parse_digits_max(10, 100)) + hundredths)
}

expect ["0", "0.01", "0.5", "3", "007.10", "100.00"].map(text => parse(text))
  == [0, 1, 50, 300, 710, whole]

expect [
  "",
  "3.",
  ".5",
  "+3",
  "-0",
  " 3",
  "1.-1",
  "1.2.",
  "1,5",
  "0.100",
  "101",
  "9".repeat(30),
].all(text => parse(text) is none)

// ### Choosing the codes

// Marks the codes as if the analyst had named them.
pub fn mark_all(edit selected: List<Selected>, sites: Rows, rare: Share) {
  claim have_rare_marked(selected, old selected, sites, rare)
  claim if every each in old selected { promises.codes_fit(each.variable, each.codes) } {
    merging.misfit never called
  }

  for at in 0..selected.size { mark(edit selected[at], sites, at, rare) }
}

fn mark(edit selected: Selected, sites: Rows, at: Size, rare: Share) {
  claim has_rare_marked(selected, old selected, sites, at, rare)
  claim every site: Key {
    every name: CodeName {
      is_marked(selected.codes, site, name)
        == (is_marked((old selected).codes, site, name)
          or is_over(limits_of(old selected, sites, at), site, name, rare))
    }
  }

  claim if promises.codes_fit((old selected).variable, (old selected).codes) {
    merging.misfit never called
  }

  if rare == 0 { return }
  limits = limits_of(selected, sites, at)
  mark_over(edit selected, limits, rare)
}

// The highest `rare` at which a code stays.
data Limit { site: Key, name: CodeName, share: Share }

spec fn is_over(limits: [Limit], site: Key, name: CodeName, rare: Int) -> Bool {
  any limit in limits {
    limit.site == site and limit.name == name and limit.share < rare
  }
}

fn mark_over(edit selected: Selected, limits: [Limit], rare: Share) {
  claim are_alike(selected, old selected)
  claim every site: Key {
    every name: CodeName {
      is_marked(selected.codes, site, name)
        == (is_marked((old selected).codes, site, name) or is_over(limits, site, name, rare))
    }
  }

  for done, limit in limits {
    invariant are_alike(selected, old selected)
    invariant every site: Key {
      every name: CodeName {
        is_marked(selected.codes, site, name)
          == (is_marked((old selected).codes, site, name)
            or is_over(limits[..done], site, name, rare))
      }
    }

    if limit.share < rare { selected.codes[limit.site][limit.name].is_named = true }
  }
}

fn limits_of(selected: Selected, sites: Rows, at: Size) -> List<Limit> {
  claim every limit in result {
    every rare: Share {
      if limit.share < rare { may_go(selected, sites, at, limit.site, limit.name, rare) }
    }
  }

  claim every site: Key {
    every name: CodeName {
      every rare: Share {
        if is_rare_alone(selected, sites, at, site, name, rare) {
          is_over(result, site, name, rare)
        }
      }
    }
  }

  :categorical(variable) = selected.variable else return []
  codes = wide_codes(variable.categories, selected.codes, sites, at)
  hidden = hiding.are_hidden(codes)
  prove every position, code in codes {
    every rare: Share {
      if code.of_site < rare or (hidden[position] and code.of_selection < rare) {
        code.of_selection < rare and may_go(selected, sites, at, code.site, code.name, rare)
      }
    }
  } by {
    rare_alone_is_rare(users_of(sites, at, code.site, code.name), sites, code.site)
    if hidden[position] and code.of_selection < rare <= code.of_site {
      hidden_code_may_go(code, codes, variable.categories, selected, sites, at, rare)
    }
  }

  List.filled_by(codes.size, position => {
    code = codes[position]
    Limit {
      site: code.site,
      name: code.name,
      share: if hidden[position] { code.of_selection } else { code.of_site },
    }
  })
}

// Returns the codes that can be rare, and that the analyst didn't name.
fn wide_codes(reference: Reference, codes: SiteCodes, sites: Rows, at: Size) -> List<WideCode> {
  claim are_wide_codes(result, reference, codes, sites, at)
  claim every site, own in codes {
    every name, code in own {
      code.is_named
        or not is_wide(code.means)
        or any each in result { each.site == site and each.name == name }
    }
  }

  (used, records) = (Usage(sites, at), sites.map((_, rows) => Int(rows.size)).sum())
  prove records == records_in(sites)
  var wide = List<WideCode>()
  for site, own in codes {
    for name, code in own {
      if code.is_named or not covers_several(code.means) { continue }
      users = used.records(site, name)
      wide.push(WideCode {
        site,
        name,
        covered: merging.as_set(reference, code.means),
        of_selection: share_of(users, records),
        of_site: share_of(users, sites[site].size),
      })
    }
  }

  wide
}

fn covers_several(means: Meaning) -> Bool {
  claim result == is_wide(means)

  means is :categories(keys) and keys.any(key => key != keys[0])
}

// Rounding down keeps a comparison with `rare` exact, since that's a whole number of hundredths.
fn share_of(users: Size, records: Size) -> Share {
  claim is_share_of(result, users, records)

  if users == 0 { 0 } else { users * whole / records }
}
