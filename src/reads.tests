import random

fn random_words(edit rng: random.Rng) -> Interval {
  low = i32(rng.below(500))
  Interval { low, high: low + i32(rng.below(3)) }
}

test "a long region's reads all count, however many stores come in between" (seed: u64) {
  var rng = random.new(seed), reads = Reads(), all = List<Interval>()
  for _ in 0..100 {
    (read, written) = (random_words(edit rng), random_words(edit rng))
    reads.add(read)
    all.push(read)
    expect reads.overlap([written]) == all.any(one => one.overlaps(written))
  }
}
