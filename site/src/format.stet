// How times and paces are written.

// Every estimate that's written out begins with this sign.
pub fn approximate(text: Str) -> Text { "≈ {text}" }

// Only readings that are out of order make a time or a pace negative.
fn sign(seconds: Int) -> Str {
  if seconds < 0 { "-" } else { "" }
}

pub fn pace(seconds: Int) -> Text {
  "{sign(seconds)}{seconds.abs() / 60}:{(seconds.abs() % 60).zero_pad(2)}"
}

// A stopwatch's display: H:MM:SS, or M:SS within the first hour.
pub spec fn on_stopwatch(time: Int) -> [u8] {
  total = max(time, -time)
  hours = total / 3600
  minutes = (total - hours * 3600) / 60
  seconds = total - hours * 3600 - minutes * 60
  front = if hours == 0 {
    signed_decimal(minutes)
  } else {
    signed_decimal(hours) + ":".bytes + zero_padded(minutes, 2)
  }

  (if time < 0 { "-" } else { "" }).bytes + front + ":".bytes + zero_padded(seconds, 2)
}

pub fn duration(seconds: Int) -> Text {
  claim result.bytes == on_stopwatch(seconds)

  length = seconds.abs()
  if length < 3600 { return pace(seconds) }
  "{sign(seconds)}{length / 3600}:{(length / 60 % 60).zero_pad(2)}:{(length % 60).zero_pad(2)}"
}

pub fn clock(at: Int) -> Text { "{(at / 3600).zero_pad(2)}:{(at / 60 % 60).zero_pad(2)}" }

pub fn exact_clock(at: Int) -> Text { "{clock(at)}:{(at % 60).zero_pad(2)}" }

expect pace(305) == "5:05"
expect duration(3599) == "59:59"
expect duration(3600) == "1:00:00"
expect duration(-5) == "-0:05" and duration(-3700) == "-1:01:40"
expect clock(8 * 3600 + 359) == "08:05"
expect exact_clock(13 * 3600 + 61) == "13:01:01"
