// What services report: one operation's start, end and parent.

// Microseconds, from any origin that all of a request's services share.
pub type Time = Int where it >= 0

// Tracing formats reserve 0 to mean "no span".
pub type SpanId = u64 where it != 0

pub const max_name_size = 256

// A trace's id, a service or an operation's name, as a sender wrote it.
pub type Name = Text where 1 <= it.size <= max_name_size

// What a span did. Its copies all point to the same text, so a report needs no room for the names
// that the store has.
pub type Operation = Frozen<ServiceAndName>

// This is only what an Operation points to, so other modules never name it.
pub data ServiceAndName { service: Name, name: Name }
pub ServiceAndName is Ordered

pub ServiceAndName is Shown {
  fn text(self) -> Text { "{@service} {@name}" }
}

pub fn operation_of(take service: Name, take name: Name) -> Operation {
  Frozen.of(ServiceAndName { service, name })
}

pub data Span {
  id: SpanId,
  parent: SpanId?,
  start: Time,
  end: Time,
  operation: Operation,
  is_job: Bool = false,  // Its sender says that nobody waited for it.
} where start <= end

pub fn Span.duration(self) -> Int { @end - @start }

// Sending a span again by JOB isn't a conflict, so this leaves out `is_job`.
pub fn Span.conflicts_with(self, other: Span) -> Bool {
  @id == other.id
    and (@parent != other.parent
      or @start != other.start
      or @end != other.end
      or @operation != other.operation)
}
