// A set of spans of time, in which a moment is found by binary search.

// It includes both of its ends.
pub data Span { from: Moment, to: Moment }

pub fn Span.has(self, at: Moment) -> Bool { @from <= at <= @to }

fn Span.contains(self, other: Span) -> Bool { @from <= other.from and other.to <= @to }

// Spans may overlap, but none is kept inside another, so they're in order by either end.
pub type Spans { sorted: List<Span> }
  claim every later in 0..@sorted.size {
    every earlier in 0..later {
      @sorted[earlier].from < @sorted[later].from and @sorted[earlier].to < @sorted[later].to
    }
  }

pub fn Spans.new() -> Spans {
  claim every at: Moment { not result.has(at) }

  Spans { sorted: [] }
}

pub fn Spans.has(self, at: Moment) -> Bool {
  claim result == any span in @sorted { span.has(at) }

  @sorted.get(@sorted.partition_point(span => span.to < at)) is some(next) and next.from <= at
}

pub fn Spans.add(edit self, new: Span) {
  claim every at: Moment { @has(at) == ((old self).has(at) or new.has(at)) }

  if @sorted.any(span => span.contains(new)) { return }
  first = @sorted.partition_point(span => span.from < new.from)
  rest = @sorted.partition_point(span => span.to <= new.to)
  @sorted = @sorted[..first] + [new] + @sorted[rest..]
}
