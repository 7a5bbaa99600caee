// A time in a lesson, as the learner reads and types it: minutes and seconds, such as 7:05.

pub fn format(seconds: Int) -> Text { "{seconds / 60}:{(seconds % 60).zero_pad(2)}" }

// Returns the time in seconds.
pub fn parse(time: Str) -> u32? {
  (before, some(after)) = time.cut(':') else return none
  minutes = try u32.of(try before.parse_digits(10))
  seconds = try after.parse_digits(10)
  if after.size != 2 or seconds >= 60 { return none }
  u32.of(60 * Int(minutes) + seconds)
}
