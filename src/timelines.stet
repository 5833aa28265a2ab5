// The times at which one belt is in use.
import ./belt_periods { Minute, Period }
import ./halls { ClearMinutes }

pub data Span { opens: Minute, closes: Minute } where opens < closes

pub fn span_of(period: Period) -> Span { Span { opens: period.opens, closes: period.closes } }

// Whether at least this many minutes pass between the two, whichever comes first.
pub spec fn are_apart(one: Span, other: Span, minutes: Int) -> Bool {
  other.opens - one.closes >= minutes or one.opens - other.closes >= minutes
}

pub type Timeline { pub readonly spans: List<Span> = [] }
  claim every i, span in @spans {
    every j in 0..i { @spans[j].closes <= span.opens }
  }

pub fn Timeline.new() -> Timeline { Timeline {} }

// Where the span is, or would go.
fn Timeline.position(self, span: Span) -> Size {
  claim result <= @spans.size
  claim every i, other in @spans { (i < result) == (other.opens < span.opens) }

  @spans.partition_point(other => other.opens < span.opens)
}

pub fn Timeline.has_room(self, span: Span, clear_minutes: ClearMinutes) -> Bool {
  claim result == every other in @spans { are_apart(span, other, clear_minutes) }

  at = @position(span)
  (at == 0 or @spans[at - 1].closes + clear_minutes <= span.opens)
    and (at == @spans.size or span.closes + clear_minutes <= @spans[at].opens)
}

pub fn Timeline.add(edit self, span: Span) {
  proved require every other in @spans { are_apart(span, other, 0) }

  claim every other: Span {
    @spans.has(other) == (other == span or (old @spans).has(other))
  }

  @spans.insert(@position(span), span)
}

pub fn Timeline.remove(edit self, span: Span) {
  proved require @spans.has(span)

  claim every other: Span {
    @spans.has(other) == (other != span and (old @spans).has(other))
  }

  @spans.remove(@position(span))
}
