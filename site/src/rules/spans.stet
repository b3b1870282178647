// Stretches of time or of distance, during which something is switched on.
import json { Json }

// A span includes `from`, and stops just short of `to`.
pub data Span { from: Int, to: Int }
pub Span is Json

pub fn Span.has(self, at: Int) -> Bool { @from <= at < @to }

// The spans are in order with gaps between them, and hold just the places whose flags are true.
pub spec fn are_stretches(spans: [Span], flags: [Bool]) -> Bool {
  (every span in spans { 0 <= span.from < span.to <= flags.size })
    and (every later in 0..spans.size {
      every i in 0..later { spans[i].to < spans[later].from }
    })
    and (every span in spans {
      every at in span.from..span.to { flags[at] }
    })
    and every at in 0..flags.size {
      if flags[at] { spans.any(span => span.has(at)) }
    }
}

// The unbroken stretches where the flags are true.
pub fn stretches(flags: [Bool]) -> List<Span> {
  claim are_stretches(result, flags)

  var found = List<Span>()
  for at, flag in flags {
    if flag { add_moment(edit found, at) }
  }

  found
}

// Each stretch of true flags starts `sooner` places sooner, and ends `later` places later.
pub fn widened(flags: [Bool], sooner: Size, later: Size) -> List<Bool> {
  claim result.size == flags.size
  claim every at, flag in result {
    flag == any other in at - later..=at + sooner { flags.get(other) == true }
  }

  List.filled_by(
    flags.size,
    at => flags[max(at - later, 0)..min(at + sooner + 1, flags.size)].has(true),
  )
}

// Lengthens the last span if it ends at `at`, and otherwise starts another there.
pub fn add_moment(edit spans: List<Span>, at: Int) {
  if spans.last() is some(last) and last.to == at {
    spans[spans.size - 1].to = at + 1
  } else {
    spans.push(Span { from: at, to: at + 1 })
  }
}
