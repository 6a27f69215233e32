test "a moment is found just if it's in a span that was added, in any order" (
  ends: List<(u8, u8)>,
) {
  var spans = Spans()
  for (one, other) in ends {
    spans.add(Span { from: Moment.from_ms(min(one, other)), to: Moment.from_ms(max(one, other)) })
  }

  for ms in -1..=256 {
    expect spans.has(Moment.from_ms(ms))
      == ends.any(((one, other)) => one <= ms <= other or other <= ms <= one)
  }
}
