// Prints the times for an indent that README.md gives, with short Text ids. Each is the median of
// five calls. For JavaScript, run `stet release slow/times.stet --js DIR`, and then that script.
import outline { Outline, Row }

fn median_ms<E>(call: fn() -> Bool fails E) -> Int {
  var times = List<Int>()
  for _ in 0..5 {
    start = Clock.monotonic()
    if not call() { panic("the call did nothing") }
    times.push((Clock.monotonic() - start).ms())
  }

  times.sorted()[2]
}

fn main() {
  for size in [10_000, 100_000, 1_000_000] {
    tree = Outline.from_rows(List.filled_by(size, at => Row<Text> { id: "n{at}", depth: 0 }))
    for count in [1, size / 2] {
      selection = List.filled_by(count, at => "n{2 * at + 1}")
      plain = median_ms(() => tree.apply(selection, :indent).blocked.is_empty())
      with_edits = median_ms(() => tree.apply_with_edits(selection, :indent).1.size == count)
      Console.print("{count} of {size} selected: {plain} ms, or {with_edits} ms with edits")
    }
  }
}
