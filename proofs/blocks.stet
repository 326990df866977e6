// The lemma that only the proofs in blocks.stet use.

part of blocks

// The nearest two up to the end of a span are among those before it and those in it.
proof fn joining_keeps_right(
  earlier: Nearest,
  later: Nearest,
  dataset: Dataset,
  centers: [Int],
  span: Span,
  item: Int,
) {
  require centers.size < nowhere.slot
  require earlier.is_right(dataset, centers, Span { from: 0, to: span.from }, item)
  require later.is_right(dataset, centers, span, item)
  claim earlier.joined(later).is_right(dataset, centers, Span { from: 0, to: span.to }, item)
}
