// The course, and the timing mats along it.

pub const mat_count = 10
pub const segment_count = mat_count - 1

// Mats are numbered in the order that they're passed. Segment n runs from mat n to mat n + 1.
pub type Mat = Int where 0 <= it < mat_count
pub type Segment = Int where 0 <= it < segment_count

pub const start: Mat = 0
pub const half: Mat = 4
pub const finish: Mat = mat_count - 1

// A time of day, in seconds since midnight.
pub type Time = Int where 0 <= it < 24 * 3600

// Paces are in seconds per kilometer. 2:40 is well inside the marathon's world record, and 20:00
// is slower than a limp.
pub const fastest_human_pace = 160
pub const slowest_pace = 1200

pub table meters(mat: Mat) -> Int {
  0    => 0
  1    => 5_000
  2    => 10_000
  3    => 15_000
  4    => 21_098
  5    => 25_000
  6    => 30_000
  7    => 35_000
  8    => 40_000
  else => 42_195
}

claim every mat in 1..mat_count { meters(mat - 1) < meters(mat) }

pub fn mat_name(mat: Mat) -> Text {
  match mat {
    0 => "Start"
    4 => "Half"
    9 => "Finish"
    else => "{meters(mat) / 1000}K"
  }
}

pub fn stretch_name(from: Mat, to: Mat) -> Text { "{mat_name(from)}–{mat_name(to)}" }

pub fn segment_name(segment: Segment) -> Text { stretch_name(segment, segment + 1) }

// The pace of someone who took this long between two mats, to the nearest second.
pub fn pace(from: Mat, to: Mat, seconds: Int) -> Int {
  require from < to

  distance = meters(to) - meters(from)
  (seconds * 1000 + distance / 2) / distance
}

// How long it takes to get from one mat to a later one at this pace, rounded down.
pub fn seconds_at(from: Mat, to: Mat, seconds_per_km: Int) -> Int {
  (meters(to) - meters(from)) * seconds_per_km / 1000
}

expect pace(start, finish, 3 * 3600) == 256
expect seconds_at(1, 3, 300) == 3000
expect mat_name(half) == "Half"
expect segment_name(3) == "15K–Half"
