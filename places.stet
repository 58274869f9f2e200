// Says where something is in a brief.

// A point in a brief.
pub data Location {
  // Counts UTF-8 bytes from the start of the brief, over all of its pieces.
  offset: Int,
  // Counts from 1. Each form feed begins a new page.
  page: Int,
  // Counts from 1 on each page.
  line: Int,
}

// A stretch of a brief, which is the bytes from `start.offset` up to `end_offset`.
pub data Span { start: Location, end_offset: Int }
