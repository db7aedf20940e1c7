// The invariants for the proof of `read_plan`.
part of reader

spec fn is_written(name: Str, written: WrittenSegment, words: [[u8]]) -> Bool {
  states(words, written.role, name, written.from, written.to, written.thickness, written.volume)
}

spec fn are_written(segments: Map<Text, WrittenSegment>, statements: [[[u8]]]) -> Bool {
  segments.size == statements.size and every index, entry in segments.entry_list() {
    is_written(entry.key, entry.value, statements[index])
  }
}

// `after` is `before` with the segment that `words` state at its end.
spec fn is_added(
  before: Map<Text, WrittenSegment>,
  after: Map<Text, WrittenSegment>,
  words: [[u8]],
) -> Bool {
  entries = after.entry_list()
  entries.size == before.size + 1
    and entries[..before.size] == before.entry_list()
    and is_written(entries[before.size].key, entries[before.size].value, words)
}

// Each segment is the one that's written at its place in the order, with its ends looked up.
spec fn are_joined(
  segments: [Segment],
  written: Map<Text, WrittenSegment>,
  points: [Point],
) -> Bool {
  segments.size == written.size and every index, segment in segments {
    entry = written.entry_list()[index]
    segment.from < points.size
      and segment.to < points.size
      and segment.from != segment.to
      and segment.name == entry.key
      and segment.role == entry.value.role
      and points[segment.from].name == entry.value.from
      and points[segment.to].name == entry.value.to
      and segment.thickness == entry.value.thickness
      and segment.volume == entry.value.volume
  }
}
