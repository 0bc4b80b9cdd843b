// A range of the backup stream's bytes, such as the mover's window or what a read asks for.
const no_end = u64.max_value()

pub data Span { start: u64, end: u64 } where start <= end

pub const whole_stream = Span { start: 0, end: no_end }

// In NDMP, a length of all ones means "from here on". Returns none if any other length overflows.
pub fn Span.of(offset: u64, length: u64) -> Span? {
  end = if length == no_end { no_end } else { try offset.checked_add(length) }
  Span { start: offset, end }
}

pub fn Span.is_endless(self) -> Bool { @end == no_end }

pub fn Span.is_empty(self) -> Bool { @start == @end }

pub fn Span.length(self) -> u64 {
  if @is_endless() { no_end } else { @end - @start }
}

expect Span.of(4, 8) == Span { start: 4, end: 12 }
expect Span.of(4, no_end)?.length() == no_end
expect Span.of(4, no_end - 4) == Span.of(4, no_end)
expect Span.of(4, no_end - 3) is none
