// Finds how many more categories the other codes would fall into without each one. Grouping again
// for each of 50,000 codes would take too long, so these find all the answers together.
import graph { UnionFind }
import ./bands { Ends, Span, count_within }
import ./merging { Sets, Shapes }
import ./tallies { tally }

// Returns the gain for each code in `shapes`.
pub fn of_codes(shapes: Shapes) -> List<Int> {
  changes = match shapes {
    :sets(all) => changes_without_sets(all)
    :spans(all) => changes_without_spans(all)
  }

  // A code that has its category to itself leaves one fewer, which counts as no gain.
  changes.map(change => max(change, 0))
}

// Without a code, its category falls into one piece for each group of the reference categories that
// it shares with other codes.
fn changes_without_sets(all: Sets) -> List<Int> {
  codes = all.codes.map(code => Set.of(code).keys())
  covering = tally(codes.flat_map(code => copy code))
  shared = codes.map(code => code.filter(category => covering[category] > 1))
  groups_without_each(shared, UnionFind.new()).map(groups => groups - 1)
}

// Returns how many groups each code's categories are in, once the other codes have been added to
// `groups`. Each half is solved with the other half added, so a code is added only log n times.
// allow(deep-input): each call has half the codes, so 50,000 take 17 levels.
fn groups_without_each(codes: [List<Size>], take groups: UnionFind) -> List<Int> {
  claim terminates

  if codes.size <= 1 {
    return codes.map(code => Int(Set.of(code.map(category => groups.find(category))).size))
  }

  (left, right) = (codes[..codes.size / 2], codes[codes.size / 2..])
  groups_without_each(left, joining(copy groups, right))
    + groups_without_each(right, joining(groups, left))
}

fn joining(take groups: UnionFind, codes: [List<Size>]) -> UnionFind {
  for code in codes {
    for category in code { _ = groups.union(code[0], category) }
  }

  groups
}

// A category begins wherever a band does that no other straddles. So without a band, one begins at
// each start that only it straddled, and one is lost if the band alone began it.
fn changes_without_spans(all: [Span]) -> List<Int> {
  (ends, starting) = (Ends(all), tally(all.map(span => span.low)))
  straddled_once = starting.keys().filter(start => ends.reaching(start, start) == 1).sorted()
  all.map(span => {
    begins_alone = starting[span.low] == 1 and ends.reaching(span.low, span.low) == 0
    count_within(span, straddled_once) - if begins_alone { 1 } else { 0 }
  })
}
