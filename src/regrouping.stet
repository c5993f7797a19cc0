// What some of a grouping's codes would merge without the rest. Codes are given by their positions
// in `Shapes`.
import ./bands { Span, count_within, straddles }
import ./merging { Sets, Shapes }
import ./sets

// ### Terms for the claims

// These two reference categories can't be parted without dividing one of the kept codes.
spec fn are_forced_together(all: Sets, kept: [Size], a: Int, b: Int) -> Bool {
  every labels: [Size] {
    if every at in kept { sets.keeps_whole(labels, all.codes.get(at) else []) } {
      labels.get(a) == labels.get(b)
    }
  }
}

spec fn is_erased(all: Sets, kept: [Size], a: Int) -> Bool {
  any b in 0..a { are_forced_together(all, kept, a, b) }
}

// A boundary at `edge` would divide one of the kept codes.
spec fn is_straddled(all: [Span], kept: [Size], edge: Int) -> Bool {
  any at in kept { all.get(at) is some(span) and straddles(span, edge) }
}

// The codes at `a` and `b` can't be in different categories without dividing one of the kept codes.
pub spec fn are_tied(shapes: Shapes, kept: [Size], a: Size, b: Size) -> Bool {
  match shapes {
    :sets(all) => all.codes.get(a)?.first() is some(x)
      and all.codes.get(b)?.first() is some(y)
      and are_forced_together(all, kept, x, y)
    :spans(all) => all.get(a) is some(x) and all.get(b) is some(y) and every edge: Int {
      if x.high <= edge <= y.low or y.high <= edge <= x.low { is_straddled(all, kept, edge) }
    }
  }
}

// The number of reference categories that the kept codes force in with an earlier one, or the
// number of `edges` that would divide one of them.
pub spec fn erased_by(shapes: Shapes, edges: [Int], kept: [Size]) -> Int {
  match shapes {
    :sets(all) =>
      range_list(0, all.size).count(a => any b in 0..a { are_forced_together(all, kept, a, b) })
    :spans(all) => edges.count(edge => is_straddled(all, kept, edge))
  }
}

// `edges` has each end of each band, once and in order.
pub spec fn are_edges_of(edges: [Int], shapes: Shapes) -> Bool {
  (every j in 0..edges.size {
    every i in 0..j { edges[i] < edges[j] }
  })
    and every edge: Int {
      edges.has(edge)
        == (shapes is :spans(all) and any span in all { edge == span.low or edge == span.high })
    }
}

// ### Grouping again

// Pools only the kept codes, and returns a label for each one's category.
pub fn regroup(shapes: Shapes, kept: [Size]) -> List<Size> {
  claim result.size == kept.size and every i in 0..kept.size {
    every j in 0..kept.size {
      (result[i] == result[j]) == are_tied(shapes, kept, kept[i], kept[j])
    }
  }

  match shapes {
    :sets(all) => {
      labels = group_sets(all, kept)
      kept.map(at => labels[all.codes[at][0]])
    }
    :spans(all) => regroup_bands(all, kept)
  }
}

fn group_sets(all: Sets, kept: [Size]) -> List<Size> {
  claim result.size == all.size and every a in 0..all.size {
    every b in 0..all.size {
      (result[a] == result[b]) == are_forced_together(all, kept, a, b)
    }
  }

  sets.group(all.size, kept.map(at => all.codes[at]))
}

fn regroup_bands(all: List<Span>, kept: [Size]) -> List<Size> {
  claim result.size == kept.size and every i in 0..kept.size {
    every j in 0..kept.size {
      (result[i] == result[j]) == are_tied(:spans(all), kept, kept[i], kept[j])
    }
  }

  merged = merge_kept_spans(all, kept)
  positions = kept.map(at => bands.position(merged, all[at]))

  // Codes in different bands can be parted at the end of the lower band.
  prove every span in merged { not is_straddled(all, kept, span.high) }

  positions
}

fn merge_kept_spans(all: [Span], kept: [Size]) -> List<Span> {
  claim bands.are_apart_and_in_order(result)
  claim every at in kept {
    at < all.size and any span in result { bands.holds(span, all[at]) }
  }

  claim every edge: Int {
    is_straddled(all, kept, edge) == any span in result { straddles(span, edge) }
  }

  bands.merge(kept.map(at => all[at]))
}

// Counts the distinctions that the kept codes erase by themselves.
pub fn merged_by(shapes: Shapes, edges: [Int], kept: [Size]) -> Int {
  proved require are_edges_of(edges, shapes)

  claim result == erased_by(shapes, edges, kept)

  match shapes {
    :sets(all) => {
      labels = group_sets(all, kept)
      prove every a in 0..all.size { is_repeat(labels, a) == is_erased(all, kept, a) }
      repeats(labels)
    }
    :spans(all) => count_inside(merge_kept_spans(all, kept), edges)
  }
}

pub spec fn is_repeat(labels: [Size], a: Int) -> Bool {
  any b in 0..a { labels.get(a) == labels.get(b) }
}

// Counts the labels that are the same as an earlier one.
fn repeats(labels: [Size]) -> Int {
  claim result == range_list(0, labels.size).count(a => is_repeat(labels, a))

  var seen = Set<Size>(), count = 0
  for done, label in labels {
    invariant every each: Size { seen.has(each) == labels[..done].has(each) }
    invariant count == range_list(0, done).count(a => is_repeat(labels, a))

    if seen.has(label) { count += 1 } else { seen.add(label) }
  }

  count
}

fn count_inside(spans: [Span], edges: [Int]) -> Int {
  proved require bands.are_apart_and_in_order(spans), edges.is_sorted()

  claim result == edges.count(edge => any span in spans { straddles(span, edge) })

  var count = 0
  for span in spans { count += count_within(span, edges) }

  count
}

pub fn edges_of(shapes: Shapes) -> List<Int> {
  claim are_edges_of(result, shapes)

  :spans(spans) = shapes else return []
  var edges = spans.map(span => span.low) + spans.map(span => span.high)
  edges.sort()
  edges.dedup()
  edges
}
