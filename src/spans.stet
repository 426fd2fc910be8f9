// A set of numbers that's given as spans, and is quick to search however many there are.

// It includes its start, but not its end.
pub data Span { start: Int, end: Int } where start < end

pub type Spans { pub readonly list: List<Span> }
  claim are_apart(@list)

// Whether they're in order, and no two touch.
spec fn are_apart(spans: [Span]) -> Bool {
  every later in 0..spans.size {
    every earlier in 0..later { spans[earlier].end < spans[later].start }
  }
}

pub spec fn covers(spans: [Span], at: Int) -> Bool {
  any span in spans { span.start <= at < span.end }
}

pub fn Spans.of(spans: [Span]) -> Spans {
  claim every at: Int { covers(result.list, at) == covers(spans, at) }

  sorted = spans.sorted_by(span => span.start)
  var list = List<Span>()
  for index, span in sorted {
    invariant every at: Int { covers(list, at) == covers(sorted[..index], at) }
    invariant if list.size > 0 {
      index > 0 and list[list.size - 1].start <= sorted[index - 1].start
    }

    if list.last() is some(last) and span.start <= last.end {
      list[list.size - 1] = Span { start: last.start, end: max(last.end, span.end) }
    } else {
      list.push(span)
    }
  }

  Spans { list }
}

pub fn Spans.has(self, at: Int) -> Bool {
  claim result == covers(@list, at)

  @first_ending_after(at) is some(span) and span.start <= at
}

// Returns the first start or end that's after `at`.
pub fn Spans.next_edge(self, at: Int) -> Int? {
  claim if result is some(edge) { edge > at }
  claim every later: Int {
    if at <= later and (if result is some(edge) { later < edge }) {
      covers(@list, later) == covers(@list, at)
    }
  }

  span = try @first_ending_after(at)
  if span.start > at { span.start } else { span.end }
}

fn Spans.first_ending_after(self, at: Int) -> Span? {
  @list.get(@list.partition_point(span => span.end <= at))
}
