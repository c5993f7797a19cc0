// Sets aside the codes that few records use, as the `rare` parameter asks.
//
// A code is rare by its share of its own site's records, and by nothing else. So no code comes back
// when a site is dropped or another code is named.
part rarity_promises

import ./codebook { CodeName, Meaning }
import ./counting { Row, SiteRows }
import ./grouping { SelectedCodes, SiteCodes }
import ./names { Key }
import ./pool { Selected }
import ./promises { meaning_of, remaining, set_aside }
import ./usage { Usage, users_of }

// A share of some records, in hundredths of a percent.
pub type BasisPoints = Int where 0 <= it <= whole

const whole = 10_000

// Sets each variable's rare codes aside, along with those that the analyst named.
pub fn set_rare_aside(edit selected: List<Selected>, site_rows: SiteRows, rare: BasisPoints) {
  claim have_rare_set_aside(selected, old selected, site_rows, rare)

  for at in 0..selected.size { set_rare_aside_in(edit selected[at], site_rows, at, rare) }
}

// The same for the one variable at `at` in the rows.
pub fn set_rare_aside_in(
  edit selected: Selected,
  site_rows: SiteRows,
  at: Size,
  rare: BasisPoints,
) {
  claim has_rare_set_aside(selected, old selected, site_rows, at, rare)

  if rare == 0 or selected.variable is not :categorical(_) { return }
  used = Usage(site_rows, at)
  for site, edit own in selected.codes {
    invariant every key: Key {
      every name: CodeName {
        is_set_aside(selected.codes, key, name)
          == (is_set_aside((old selected).codes, key, name)
            or (not _rest.has(key) and is_rare(old selected, site_rows, at, key, name, rare)))
      }
    }

    set_rare_aside_at(edit own, site, used, site_rows[site].size, rare)
  }
}

fn set_rare_aside_at(
  edit own: SelectedCodes,
  site: Key,
  used: Usage,
  records: Size,
  rare: BasisPoints,
) {
  claim own.keys() == (old own).keys()
  claim every name: CodeName {
    own.get(name)?.means == (old own).get(name)?.means
      and if own.get(name) is some(code) and (old own).get(name) is some(was) {
        code.is_set_aside
          == (was.is_set_aside
            or (is_wide(was.means)
              and are_few(users_of(used.site_rows, used.at, site, name), records, rare)))
      }
  }

  for name, edit code in own {
    if covers_several(code.means) and share_of(used.records(site, name), records) < rare {
      code.is_set_aside = true
    }
  }
}

fn covers_several(means: Meaning) -> Bool {
  claim result == is_wide(means)

  means is :categories(keys) and keys.any(key => key != keys[0])
}

// Rounding down keeps a comparison with `rare` exact, since that's a whole number of hundredths.
fn share_of(users: Size, records: Size) -> BasisPoints {
  claim every rare: BasisPoints { (result < rare) == are_few(users, records, rare) }

  if users == 0 { 0 } else { users * whole / records }
}
