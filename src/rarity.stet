// Sets aside the codes that few records use, as the `rare` parameter asks.
//
// A code is rare by its share of the selected records. That share grows when other sites are
// dropped, and if the code came back then, the grouping would get coarser. So a rare code stays
// if its own site, selected alone, would keep it, unless other codes merge its categories anyway.
import error
import ./codebook { CodeName, Meaning, Reference }
import ./counting { Row }
import ./grouping { SiteCodes }
import ./hiding { WideCode }
import ./merging
import ./names { Key }
import ./pool { Selected }
import ./usage { Usage }

// A part of some records, in hundredths of a percent.
pub type Share = Int where 0 <= it <= whole

pub const whole = 10_000

// ### Reading the parameter

// Leaving `rare` out is the same as 0, which sets nothing aside.
pub fn parse_all(values: [List<u8>]) -> Share {
  match values {
    [] => 0
    [value] => parse(value) else fail refusal("must be 0 to 100, with at most 2 decimal places")
    else => fail refusal("must be given at most once")
  }
}

fn refusal(why: error.Sentence) -> error.Error { error.with_field(error.bad_request(why), "rare") }

fn parse(value: [u8]) -> Share? {
  (percent, places) = value.cut('.')
  hundredths = match places {
    none => 0
    some(digits) if digits.size == 1 => 10 * try digits.parse_digits(10)
    some(digits) if digits.size == 2 => try digits.parse_digits(10)
    else => return none
  }

  Share.of(100 * (try percent.parse_digits_max(10, 100)) + hundredths)
}

expect ["0", "0.01", "0.5", "3", "007.10", "100.00"].map(text => parse(text))
  == [0, 1, 50, 300, 710, whole]

expect [
  "",
  "3.",
  ".5",
  "+3",
  "-0",
  " 3",
  "1.-1",
  "1.2.",
  "1,5",
  "0.100",
  "101",
  "9".repeat(30),
].all(text => parse(text) is none)

// ### Choosing the codes

// Marks the codes as if the analyst had named them.
pub fn mark_all(edit selected: List<Selected>, sites: Map<Key, List<Row>>, rare: Share) {
  if rare == 0 { return }
  for at in 0..selected.size { mark(edit selected[at], sites, at, rare) }
}

fn mark(edit selected: Selected, sites: Map<Key, List<Row>>, at: Size, rare: Share) {
  :categorical(variable) = selected.variable else return
  codes = wide_codes(variable.categories, selected.codes, sites, at)
  hidden = hiding.are_hidden(codes)
  for position, code in codes {
    share = if hidden[position] { code.of_selection } else { code.of_site }
    if share < rare { selected.codes[code.site][code.name].is_named = true }
  }
}

// Returns the codes that can be rare, and that the analyst didn't name.
fn wide_codes(
  reference: Reference,
  codes: SiteCodes,
  sites: Map<Key, List<Row>>,
  at: Size,
) -> List<WideCode> {
  (used, records) = (Usage(sites, at), sites.map((_, rows) => Int(rows.size)).sum())
  var wide = List<WideCode>()
  for site, own in codes {
    for name, code in own {
      if code.is_named or not covers_several(code.means) { continue }
      users = used.records(site, name)
      wide.push(WideCode {
        site,
        name,
        covered: merging.as_set(reference, code.means),
        of_selection: share_of(users, records),
        of_site: share_of(users, sites[site].size),
      })
    }
  }

  wide
}

fn covers_several(means: Meaning) -> Bool {
  means is :categories(keys) and keys.any(key => key != keys[0])
}

// Rounding down keeps a comparison with `rare` exact, since that's a whole number of hundredths.
fn share_of(users: Int, records: Int) -> Share {
  if users == 0 { 0 } else { users * whole / records }
}
