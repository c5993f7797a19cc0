// Finds the finest grouping of reference categories that keeps every code whole.
//
// Categories are numbered from 0, and a code is the numbers of those that it covers. A grouping
// gives each category a label, and those with the same label are one pooled category.
import graph

pub spec fn is_in_range(codes: [List<Size>], size: Int) -> Bool {
  every code in codes {
    every category in code { category < size }
  }
}

pub spec fn keeps_whole(labels: [Size], code: [Size]) -> Bool {
  every a in code {
    every b in code { labels.get(a) == labels.get(b) }
  }
}

pub spec fn divides_no_code(labels: [Size], codes: [List<Size>]) -> Bool {
  every code in codes { keeps_whole(labels, code) }
}

// Whatever `fine` puts together, `coarse` does too.
pub spec fn is_as_fine_as(fine: [Size], coarse: [Size]) -> Bool {
  every a in 0..fine.size {
    every b in 0..fine.size {
      if fine[a] == fine[b] { coarse.get(a) == coarse.get(b) }
    }
  }
}

spec fn is_joined(groups: graph.UnionFind, code: [Size]) -> Bool {
  every category in code {
    groups.smallest_in_set(category) == groups.smallest_in_set(code[0])
  }
}

// `labels` has every merge that's been made in `groups`.
spec fn allows(labels: [Size], groups: graph.UnionFind) -> Bool {
  every category: Int {
    labels.get(groups.smallest_in_set(category)) == labels.get(category)
  }
}

// Labels each of `size` categories with the first one in its group.
pub fn group(size: u16, codes: [List<Size>]) -> List<Size> {
  proved require is_in_range(codes, size)

  claim result.size == size
  claim divides_no_code(result, codes)
  claim every other: [Size] {
    if divides_no_code(other, codes) { is_as_fine_as(result, other) }
  }

  var groups = graph.UnionFind.new()
  for done, code in codes {
    for at, category in code {
      invariant every earlier in codes[..done] { is_joined(groups, earlier) }
      invariant every joined in code[..at] {
        groups.smallest_in_set(joined) == groups.smallest_in_set(code[0])
      }

      invariant every other: [Size] {
        if divides_no_code(other, codes) { allows(other, groups) }
      }

      _ = groups.union(code[0], category)
    }
  }

  groups.labels(size)
}
