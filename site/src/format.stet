// How times and paces are written.

// Every estimate that's written out begins with this sign.
pub fn approximate(text: Str) -> Text { "≈ {text}" }

pub fn pace(seconds: Int) -> Text { "{seconds / 60}:{(seconds % 60).zero_pad(2)}" }

pub fn duration(seconds: Int) -> Text {
  if seconds < 3600 { return pace(seconds) }
  "{seconds / 3600}:{(seconds / 60 % 60).zero_pad(2)}:{(seconds % 60).zero_pad(2)}"
}

pub fn clock(at: Int) -> Text { "{(at / 3600).zero_pad(2)}:{(at / 60 % 60).zero_pad(2)}" }

pub fn exact_clock(at: Int) -> Text { "{clock(at)}:{(at % 60).zero_pad(2)}" }

expect pace(305) == "5:05"
expect duration(3599) == "59:59"
expect duration(3600) == "1:00:00"
expect clock(8 * 3600 + 359) == "08:05"
expect exact_clock(13 * 3600 + 61) == "13:01:01"
