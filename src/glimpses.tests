// Takes and returns a track that's drawn with # for on screen and a dot for off screen.
fn kept(drawn: Str, max_gap: Count = 2, min_length: Count = 4) -> Text {
  var track: Track = []
  for mark in drawn.bytes {
    track.push(if mark == '#' { 1 } else { none })
  }

  discard(track, max_gap, min_length).map(weight => if weight is none { "." } else { "#" }).join("")
}

test "an appearance of exactly the minimum length is kept, and a shorter one isn't" {
  expect kept("") == ""
  expect kept("####...###") == "####......"
  expect kept("###...####") == "......####"
}

test "an interruption of up to the maximum is joined, and stays off screen" {
  expect kept("#..#") == "#..#"
  expect kept("#...#") == "....."
  expect kept("#.#.#.#", min_length: 7) == "#.#.#.#"
}

test "a joined appearance that's still too short is discarded" {
  expect kept("..#.#..") == "......."
}

test "a glimpse near a long appearance is part of it" {
  expect kept("#..####..#...#") == "#..####..#...."
}

test "the thresholds can be zero or huge" {
  expect kept("##.##", max_gap: 0, min_length: 3) == "....."
  expect kept("#...#", min_length: 0) == "#...#"
  expect kept("#.....#", max_gap: Int.max_value()) == "#.....#"
  expect kept("#######", min_length: Int.max_value()) == "......."
}
