import random

fn expect_starts(buffer: [u8], size: Size, ending: Ending, are_long: Bool) {
  marker = if ending is :cr_lf { "\r\n" } else { "\n" }
  var expected: List<u16> = [0]
  for end in 1..=size {
    if buffer[..end].ends_with(marker) { expected.push(u16(end)) }
  }

  var starts = LineStarts.new()
  count = starts.find(buffer, size, ending, are_long)
  expect starts.offsets[..count + 1] == expected
  for k in 0..count {
    line = buffer[expected[k]..expected[k + 1]]
    has_return = ending is not :lf and line.ends_with("\r\n")
    expect starts.lengths[k] == line.size - 1 - Int(has_return)
  }
}

test "lines are found however close together they are" (seed: u64, ending: Ending, are_long: Bool) {
  var rng = random.new(seed), buffer = List<u8>()
  size = rng.below(1500)
  longest = 1 + rng.below(70)
  while buffer.size < size + 100 {
    buffer.grow_by(rng.below(longest), 'A')
    buffer.extend(["\n", "\r\n", "\r"][rng.below(3)])
  }

  buffer.grow_to(readable_size, '\n')
  expect_starts(buffer, size, ending, are_long)
}

test "a window can be all line endings, or have none" {
  buffer = each("\n", "\r\n", "A").repeat(readable_size)
  expect_starts(buffer, window_size, each(Ending.all), each(false, true))
}
