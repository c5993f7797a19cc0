// Finds the finest numeric bands that keep every code's band whole.

// The numbers from `low` up to but not including `high`, so bands that only touch share nothing.
pub data Span { low: Int, high: Int } where low < high

pub spec fn holds(outer: Span, inner: Span) -> Bool {
  outer.low <= inner.low and inner.high <= outer.high
}

// A boundary at `edge` would divide the span.
pub spec fn straddles(span: Span, edge: Int) -> Bool { span.low < edge < span.high }

pub spec fn are_apart_and_in_order(spans: [Span]) -> Bool {
  every i in 0..spans.size {
    every j in 0..i { spans[j].high <= spans[i].low }
  }
}

// Each of `fine` lies wholly in one of `coarse`.
spec fn fit_in(fine: [Span], coarse: [Span]) -> Bool {
  every inner in fine {
    any outer in coarse { holds(outer, inner) }
  }
}

// The span begins and ends where codes do, and can't be cut anywhere without dividing one.
pub spec fn is_forced(span: Span, codes: [Span]) -> Bool {
  (any code in codes { code.low == span.low })
    and (any code in codes { code.high == span.high })
    and every edge: Int {
      if straddles(span, edge) {
        any code in codes { straddles(code, edge) }
      }
    }
}

// Merges the codes' bands wherever they overlap. Numbers that no code covers are in no band.
pub fn merge(codes: [Span]) -> List<Span> {
  claim are_apart_and_in_order(result)
  claim fit_in(codes, result)
  claim every span in result { is_forced(span, codes) }

  sorted = codes.sorted_by(code => code.low)
  var merged = List<Span>()
  for done, code in sorted {
    invariant fit_in(sorted[..done], merged)
    invariant every span in merged {
      every later in sorted[done..] { span.low <= later.low }
    }

    if merged.last() is some(last) and code.low < last.high {
      merged[merged.size - 1] = Span { low: last.low, high: max(last.high, code.high) }
    } else {
      merged.push(code)
    }
  }

  merged
}

// Returns the position of the merged band that a code's band lies in.
pub fn position(merged: [Span], code: Span) -> Size {
  proved require are_apart_and_in_order(merged), any span in merged { holds(span, code) }

  claim result < merged.size and holds(merged[result], code)

  merged.partition_point(span => span.high <= code.low)
}

// The ends of some spans, in order, for counting those that reach a range without visiting each.
pub type Ends { lows: List<Int>, highs: List<Int>, pub readonly spans: ProofOnly<List<Span>> }
  claim @lows.is_sorted() and is_permutation(@lows, @spans.map(span => span.low))
  claim @highs.is_sorted() and is_permutation(@highs, @spans.map(span => span.high))

pub spec fn reaches(span: Span, low: Int, high: Int) -> Bool { span.low < high and low < span.high }

pub fn Ends.new(spans: [Span]) -> Ends {
  claim result.spans == spans

  Ends {
    lows: spans.map(span => span.low).sorted(),
    highs: spans.map(span => span.high).sorted(),
    spans: proof_only(spans),
  }
}

// Counts the spans that begin before `high` and end after `low`.
pub fn Ends.reaching(self, low: Int, high: Int) -> Int {
  require low <= high

  claim result == @spans.count(span => reaches(span, low, high))

  begun = @lows.partition_point(end => end < high)
  ended = @highs.partition_point(end => end <= low)
  prove @lows[..begun].count(end => end < high) == begun
  prove @lows[begun..].count(end => end < high) == 0
  prove @lows.count(end => end < high) == begun
  prove @highs[..ended].count(end => end <= low) == ended
  prove @highs[ended..].count(end => end <= low) == 0
  prove @highs.count(end => end <= low) == ended
  prove @spans.count(span => span.low < high) == begun
  prove @spans.count(span => span.high <= low) == ended
  begun - ended
}

// Counts the edges that would divide the span.
pub fn count_within(span: Span, edges: [Int]) -> Int {
  proved require edges.is_sorted()

  claim result == edges.count(edge => straddles(span, edge))

  start = edges.partition_point(edge => edge <= span.low)
  end = edges.partition_point(edge => edge < span.high)

  // The edges inside the span are one run, with none before it or after it.
  prove edges[..start].count(edge => straddles(span, edge)) == 0
  prove edges[start..end].count(edge => straddles(span, edge)) == end - start
  prove edges[end..].count(edge => straddles(span, edge)) == 0
  end - start
}
