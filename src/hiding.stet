// Finds the codes that merge nothing beyond what commoner codes merge anyway.
import graph { UnionFind }
import ./codebook { CodeName }
import ./names { Key }
import ./rarity { Share, whole }
import ./sets { allows, keeps_whole }

// A code for several reference categories, with their positions. The two shares are those that use
// it, of the selected records and of its own site's.
pub data WideCode {
  site: Key,
  name: CodeName,
  covered: List<Size>,
  of_selection: Share,
  of_site: Share,
}

pub spec fn keeps_the_common(labels: [Size], codes: [WideCode], share: Int) -> Bool {
  every code in codes {
    code.of_selection < share or keeps_whole(labels, code.covered)
  }
}

// Whatever divides none of the commoner codes doesn't divide this one.
pub spec fn is_hidden(code: WideCode, codes: [WideCode]) -> Bool {
  every labels: [Size] {
    if keeps_the_common(labels, codes, code.of_site) { keeps_whole(labels, code.covered) }
  }
}

// A code is hidden if all that it covers is merged by those whose `of_selection` is at least its
// `of_site`. Going from the commonest down, each code is added once and looked at once.
pub fn are_hidden(codes: [WideCode]) -> List<Bool> {
  claim result.size == codes.size and every at, code in codes {
    if result[at] { is_hidden(code, codes) }
  }

  positions = List.filled_by(codes.size, at => at)
  to_add = positions.group_by(at => Int(codes[at].of_selection))
  to_look_at = positions.group_by(at => Int(codes[at].of_site))
  var groups = UnionFind.new(), hidden = List.filled(codes.size, false)
  for share in reverse 0..whole + 1 {
    invariant every labels: [Size] {
      if keeps_the_common(labels, codes, share) { allows(labels, groups) }
    }

    for at in to_add.get(share) else [] { join(edit groups, codes[at].covered) }

    for at in to_look_at.get(share) else [] {
      hidden[at] = is_joined(edit groups, codes[at].covered)
    }
  }

  hidden
}

fn join(edit groups: UnionFind, covered: [Size]) {
  claim every labels: [Size] {
    if allows(labels, old groups) and keeps_whole(labels, covered) { allows(labels, groups) }
  }

  for category in covered { _ = groups.union(covered[0], category) }
}

fn is_joined(edit groups: UnionFind, covered: [Size]) -> Bool {
  claim every labels: [Size] {
    if allows(labels, old groups) {
      allows(labels, groups) and if result { keeps_whole(labels, covered) }
    }
  }

  for category in covered {
    if groups.find(category) != groups.find(covered[0]) { return false }
  }

  true
}
