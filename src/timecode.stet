// A time in a broadcast, which staff write as 1:02:03, 62:03 or 3723.
import ./fields { Count }

pub data Timecode { seconds: Count }

pub Timecode is Shown, FromText {
  misfit = "must be a time in whole seconds, such as 1:02:03, 62:03 or 3723"

  fn text(self) -> Text {
    "{@seconds / 3600}:{(@seconds / 60 % 60).zero_pad(2)}:{(@seconds % 60).zero_pad(2)}"
  }

  fn read(text: Str) -> Timecode? {
    parts = text.split(':').list()
    if parts.size > 3 { return none }

    var seconds: Count = 0
    for at, part in parts {
      number = try Count.of(try part.parse_digits(10))
      if at > 0 and (part.size != 2 or number >= 60) { return none }
      seconds = try (try seconds.checked_mul(60)).checked_add(number)
    }

    Timecode { seconds }
  }
}

expect Timecode.read(each("1:02:03", "01:02:03", "62:03", "3723")) == Timecode { seconds: 3723 }
expect Timecode.read(each("", ":", "1:", "1:2", "1:60", "1:00:00:00", "-1", "1.5")) is none
expect Timecode.read(each("9223372036854775808", "9223372036854775807:00")) is none
expect "{Timecode { seconds: 3723 }}" == "1:02:03"

test "a timecode reads back" (timecode: Timecode) { expect Timecode.read("{timecode}") == timecode }
