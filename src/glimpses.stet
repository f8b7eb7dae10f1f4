// Joins brief interruptions, and discards the appearances that are still too short.
import ./fields { Count }
import ./rate_card { CombinedWeight }
import ./tracks { Track }

spec fn is_seen(track: [CombinedWeight?], second: Int) -> Bool {
  0 <= second < track.size and track[second] is not none
}

// Says that the logo is off screen in all of `start..end`.
spec fn is_gap(track: [CombinedWeight?], start: Int, end: Int) -> Bool {
  every second in start..end { not is_seen(track, second) }
}

// Says that the logo is on screen in both seconds, with only brief interruptions between them.
spec fn is_joined(track: [CombinedWeight?], max_gap: Int, first: Int, last: Int) -> Bool {
  is_seen(track, first) and is_seen(track, last) and every start in first..=last {
    every end in start..=last {
      if is_gap(track, start, end) { end - start <= max_gap }
    }
  }
}

// Says that the second is part of an appearance that reaches the minimum length after joining.
pub spec fn is_long_enough(
  track: [CombinedWeight?],
  max_gap: Int,
  min_length: Int,
  second: Int,
) -> Bool {
  any first in 0..=second {
    any last in second..track.size {
      is_joined(track, max_gap, first, last) and last - first + 1 >= min_length
    }
  }
}

// Returns the track without its glimpses. A joined interruption counts toward an appearance's
// length, but stays off screen.
pub fn discard(track: Track, max_gap: Count, min_length: Count) -> Track {
  claim result.size == track.size
  claim every second in 0..track.size {
    result[second]
      == if is_long_enough(track, max_gap, min_length, second) { track[second] } else { none }
  }

  var kept: Track = List.filled(track.size, none), at = 0
  while at < track.size {
    // The seconds before `at` are settled.
    invariant every second in 0..track.size {
      kept[second]
        == if second < at and is_long_enough(track, max_gap, min_length, second) {
          track[second]
        } else {
          none
        }
    }

    // No appearance runs across `at`, so the next second on screen starts a new one.
    invariant every earlier in 0..at {
      every later in at..track.size {
        if is_seen(track, earlier) and is_seen(track, later) { later - earlier - 1 > max_gap }
      }
    }

    if track[at] is none {
      at += 1
      continue
    }

    last = last_joined(track, max_gap, at)
    prove every second in at..=last {
      is_long_enough(track, max_gap, min_length, second) == (last - at + 1 >= min_length)
    } by {
      whole_appearance(track, max_gap, min_length, at, last, second)
    }

    if last - at + 1 >= min_length {
      for second in at..last + 1 { kept[second] = track[second] }
    }

    at = last + 1
  }

  kept
}

// Returns the last second on screen before the next long interruption.
fn last_joined(track: Track, max_gap: Count, first: Size) -> Size {
  require first < track.size and track[first] is not none
  claim first <= result < track.size and is_joined(track, max_gap, first, result)
  claim is_gap(track, result + 1, result + max_gap + 2)

  var last = first
  for second in first + 1..track.size {
    if second - last - 1 > max_gap { break }
    if track[second] is not none { last = second }
  }

  last
}

// A joined stretch with a long interruption on each side is a whole appearance, so its length
// settles whether each of its seconds counts.
proof fn whole_appearance(
  track: [CombinedWeight?],
  max_gap: Int,
  min_length: Int,
  first: Int,
  last: Int,
  second: Int,
) {
  require max_gap >= 0, first <= second <= last, is_joined(track, max_gap, first, last)
  require is_gap(track, first - max_gap - 1, first), is_gap(track, last + 1, last + max_gap + 2)
  claim is_long_enough(track, max_gap, min_length, second) == (last - first + 1 >= min_length)
}
