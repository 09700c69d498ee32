// What the benchmarks share.

pub data Disagreement { pose: Int }

pub Disagreement is Shown {
  fn text(self) -> Text { "the package and the plain version differ in pose {@pose}" }
}

// Times `run` on each number from 0 up to `count`.
pub fn median_ms<E>(count: Int, run: fn(Int) fails E) -> F64 fails E {
  var times = List<Duration>()
  for i in 0..count {
    start = Clock.monotonic()
    run(i)
    times.push(Clock.monotonic() - start)
  }

  times.sorted()[times.size / 2].float_seconds() * 1000.0
}
