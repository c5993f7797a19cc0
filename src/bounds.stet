// Works out how far the answers that were set aside could raise each category's count.
import ./bands { Ends, Span }
import ./codebook { Meaning }
import ./grouping { Grouping, SiteCodes }
import ./merging
import ./names { Key }
import ./usage { Usage }

// A code that's set aside.
data GivenUp { means: Meaning, records: Size }

// Returns how many of the records set aside could belong in each category.
pub fn room(grouping: Grouping, codes: SiteCodes, used: Usage) -> List<Int> {
  var all = List<GivenUp>()
  for site, own in used.set_aside(codes) {
    for name, records in own {
      all.push(GivenUp { means: codes[site][name].means, records })
    }
  }

  (by_key, ends) = (sharing_a_key(grouping.pooled, all), Ends(spans_of(all)))
  List.filled_by(grouping.pooled.size, at => match grouping.pooled[at] {
    :band(_) => {
      span = merging.as_span(grouping.pooled[at])
      ends.reaching(span.low, span.high)
    }
    else => by_key[at]
  })
}

// Counts the records whose code has one of each category's reference categories.
fn sharing_a_key(pooled: [Meaning], all: [GivenUp]) -> List<Int> {
  homes = homes_of(pooled)
  var counts = List.filled(pooled.size, 0)
  for code in all {
    :categories(keys) = code.means else continue
    for at in Set.of(keys.filter_map(key => copy homes.get(key))) { counts[at] += code.records }
  }

  counts
}

// Returns the position of the category that has each reference category.
fn homes_of(pooled: [Meaning]) -> Map<Key, Size> {
  var homes = Map<Key, Size>()
  for at, category in pooled {
    :categories(keys) = category else continue
    for key in keys { homes[key] = at }
  }

  homes
}

// Returns a span for each record whose code is a band.
fn spans_of(all: [GivenUp]) -> List<Span> {
  var spans = List<Span>()
  for code in all {
    if code.means is :band(_) { spans.grow_by(code.records, merging.as_span(code.means)) }
  }

  spans
}
