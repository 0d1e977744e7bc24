// What services report: one operation's start, end and parent.

// Microseconds, from any origin that all of a request's services share.
pub type Time = Int where it >= 0

// Tracing formats reserve 0 to mean "no span".
pub type SpanId = u64 where it != 0

pub const max_name_size = 256

pub type Name = Text where 1 <= it.size <= max_name_size

pub data Names { service: Name, name: Name }
pub Names is Ordered

pub Names is Shown {
  fn text(self) -> Text { "{@service} {@name}" }
}

// Copies of an operation share its names, so a report needs no room for those that the store has.
pub type Operation = Frozen<Names>

pub fn operation_of(take service: Name, take name: Name) -> Operation {
  Frozen.of(Names { service, name })
}

pub data Span {
  id: SpanId,
  parent: SpanId?,
  start: Time,
  end: Time,
  operation: Operation,
  is_job: Bool = false,  // Its sender says that nobody waited for it.
} where start <= end

pub fn Span.duration(self) -> Int { @end - @start }

// Sending a span again by JOB isn't a conflict, so this leaves out `is_job`.
pub fn Span.conflicts_with(self, other: Span) -> Bool {
  @id == other.id
    and (@parent != other.parent
      or @start != other.start
      or @end != other.end
      or @operation != other.operation)
}
