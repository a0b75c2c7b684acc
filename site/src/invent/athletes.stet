// Invents the people in a race, and what they really did.
import random { Rng }
import ../rules/course { Mat, finish, meters, segment_count, start }
import ../rules/runner { Division, Wave }
import ./names

pub type Story = ordinary | stops | cuts_course | gets_a_lift | jumps_wave | lingers | has_weak_chip

// `times` has the time of day at each mat that they got as far as.
pub data Athlete {
  bib: Int,
  name: Text,
  division: Division,
  wave: Wave,
  story: Story,
  times: List<Int>,
  unread_mats: List<Int> = [],
}

// The stories are dealt out among the wave's runners, and everyone else has an ordinary day.
data WavePlan { size: Int, pace: F64, spread: F64, stories: List<Story> }

table plan(wave: Wave) -> WavePlan {
  :a => WavePlan { size: 240, pace: 252.0, spread: 22.0, stories: [:cuts_course, :gets_a_lift, :has_weak_chip, :has_weak_chip] }
  :b => WavePlan { size: 320, pace: 300.0, spread: 18.0, stories: [:cuts_course, :cuts_course, :gets_a_lift, :jumps_wave, :has_weak_chip, :has_weak_chip] }
  :c => WavePlan { size: 340, pace: 348.0, spread: 20.0, stories: [:cuts_course, :jumps_wave, :lingers, :has_weak_chip, :has_weak_chip] }
  :d => WavePlan { size: 300, pace: 408.0, spread: 26.0, stories: [:gets_a_lift, :jumps_wave, :has_weak_chip, :has_weak_chip] }
}

// How each segment's slope changes a runner's pace, and how much of their fade has set in by then.
const terrain = [1.0, 0.965, 0.985, 1.04, 0.97, 1.0, 1.035, 1.0, 0.96]
const fatigue = [0.0, 0.0, 0.0, 0.05, 0.15, 0.35, 0.7, 1.0, 0.9]

pub fn invent_wave(edit rng: Rng, edit taken_names: Set<Text>, wave: Wave) -> List<Athlete> {
  WavePlan { size, pace, spread, stories } = plan(wave)
  var dealt = stories
  while dealt.size < size {
    dealt.push(if rng.chance(0.02) { :stops } else { :ordinary })
  }

  rng.shuffle(edit dealt)

  var athletes = List<Athlete>()
  for place, story in dealt {
    own_pace = pace + spread * rng.normal().clamp(-2.7, 2.7)
    division = invent_division(edit rng, own_pace)
    started = wave.gun + 2 + place * 3 / 4 + rng.below(40)
    var athlete = Athlete {
      bib: (Int(wave) + 1) * 1000 + place + 1,
      name: names.invent(edit rng, edit taken_names, division is :women | :women_40 | :women_55),
      division,
      wave,
      story,
      times: invent_times(edit rng, started, own_pace),
    }

    athlete.act_out_story(edit rng)
    athletes.push(athlete)
  }

  athletes
}

table best_pace(division: Division) -> F64 {
  :men      => 0.0
  :men_40   => 222.0
  :men_55   => 275.0
  :women    => 225.0
  :women_40 => 265.0
  :women_55 => 286.0
}

fn invent_division(edit rng: Rng, pace: F64) -> Division {
  possible = Division.all.filter(division => best_pace(division) <= pace)
  possible[rng.below(possible.size)]
}

fn invent_times(edit rng: Rng, started: Int, pace: F64) -> List<Int> {
  hits_the_wall = rng.chance(0.12)
  fade = if hits_the_wall { 0.15 + 0.17 * rng.float() } else { 0.14 * rng.float() - 0.02 }
  var times: List<Int> = [started]
  for segment in 0..segment_count {
    effort = terrain[segment] + fade * fatigue[segment] + 0.011 * rng.normal()
    kilometers = F64(meters(segment + 1) - meters(segment)) / 1000.0
    times.push(times[segment] + (pace * effort * kilometers).to_int_clamped(0, 7200))
  }

  times
}

fn Athlete.act_out_story(edit self, edit rng: Rng) {
  match @story {
    :ordinary => {}
    :stops => @times.truncate(rng.between(4, 8))
    :cuts_course => {
      skipped = rng.between(3, 7)
      pace = rng.between(125, 155)
      @unread_mats.push(skipped)
      @cover(skipped - 1, pace)
      @cover(skipped, pace)
    }
    :gets_a_lift => {
      opening_pace = course.pace(start, 1, @times[1] - @times[start])
      @cover(rng.between(4, 7), opening_pace * 3 / 5)
    }
    :jumps_wave => @delay_from(start, -600)
    :lingers => @delay_from(finish, rng.between(2200, 2800))
    :has_weak_chip => {
      for _ in 0..rng.between(1, 2) { @unread_mats.push(rng.between(start, finish)) }
    }
  }
}

// Has them cover a segment at this pace, and the others as before.
fn Athlete.cover(edit self, segment: Int, pace: Int) {
  arrival = @times[segment] + course.seconds_at(segment, segment + 1, pace)
  @delay_from(segment + 1, arrival - @times[segment + 1])
}

fn Athlete.delay_from(edit self, mat: Mat, seconds: Int) {
  for later in mat..@times.size { @times[later] += seconds }
}
