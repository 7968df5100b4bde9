// Looks for closed paths. From one spot on the line through the worlds, it tries a fan of speeds in
// both directions. Where two neighbors cross the line leaning opposite ways, a speed between them
// may cross at right angles, so that pair is promising and is refined.
import json { Json }
import ./flight { Launch }
import ./orbit { Orbit, Seed, close }
import ./refine { Nudge, refine }
import ./scout { Crossing, Report, scout }
import ./worlds { Worlds }

// Speeds are in hundredths of the speed at which the worlds pass each other.
pub const top_speed = 250
pub data Speeds { slowest: Int, fastest: Int } where 0 <= slowest <= fastest <= top_speed
pub Speeds is Json

pub fn Speeds.has(self, speed: F64) -> Bool {
  F64(@slowest) / 100.0 <= speed.abs() <= F64(@fastest) / 100.0
}

const speeds_per_fan = 80
const most_crossings = 7
const longest_scouting = 70.0

// What became of the launches. Each promising pair is refined, and some of those close.
pub data Tally { launched: Int = 0, hit: Int = 0, promising: Int = 0, closed: Int = 0 }

pub fn Tally.add(edit self, other: Tally) {
  @launched += other.launched
  @hit += other.hit
  @promising += other.promising
  @closed += other.closed
}

pub data Haul { orbits: List<Orbit> = [], tally: Tally = Tally {} }

// The parts of the line where different shapes set out from.
type Stretch =
  | behind_ember
  | opposite_pearl
  | before_pearl
  | far_behind
  | between
  | after_pearl
  | far_beyond

fn Stretch.ends(self, worlds: Worlds) -> (F64, F64) {
  // Pearl's pull matters most within about this distance of it.
  reach = (worlds.share / 3.0).cbrt()
  match self {
    :behind_ember => (-0.95, -0.2)
    :opposite_pearl => (-1.11, -1.01)
    :before_pearl => (1.0 - 1.6 * reach, 1.0 - 0.2 * reach)
    :far_behind => (-1.9, -1.0)
    :between => (0.2, 0.9)
    :after_pearl => (1.0 + 0.2 * reach, 1.0 + 1.6 * reach)
    :far_beyond => (1.1, 2.2)
  }
}

// Horseshoes are slow and touchy, so where they set out, the whole fan goes to the slow speeds.
fn Stretch.narrow(self, speeds: Speeds) -> Speeds {
  if self != :opposite_pearl or speeds.slowest >= 20 { return speeds }
  Speeds { ..speeds, fastest: min(speeds.fastest, 20) }
}

// Searches from the spot with this number. The spots take turns among the stretches, and steps of
// the golden ratio spread them over each, so a further spot always tries somewhere new.
pub fn search_spot(worlds: Worlds, number: Size, speeds: Speeds) -> Haul {
  stretch = Stretch.all[number % Stretch.all.size]
  (from, to) = stretch.ends(worlds)
  part = (0.5 + F64(number / Stretch.all.size) * 0.6180339887).floor_mod(1.0)
  search_from(worlds, from + (to - from) * part, stretch.narrow(speeds))
}

fn search_from(worlds: Worlds, x: F64, speeds: Speeds) -> Haul {
  var haul = Haul {}
  for direction in [1.0, -1.0] {
    trials = fan(speeds).map(speed => Trial(worlds, Launch { x, speed: direction * speed }))
    haul.tally.launched += trials.size
    haul.tally.hit += trials.count(trial => trial.report.fate == :hit)
    for i in 1..trials.size {
      for guess in guesses_between(trials[i - 1], trials[i]) {
        haul.tally.promising += 1
        gap = (trials[i].launch.speed - trials[i - 1].launch.speed).abs()
        seed = refine(worlds, guess, Nudge { x: 0.0, speed: 1.0 }, gap) else continue
        if not speeds.has(seed.launch.speed) { continue }
        haul.orbits.push(close(worlds, seed) else continue)
      }
    }
  }

  haul.tally.closed = haul.orbits.size
  haul
}

fn fan(speeds: Speeds) -> List<F64> {
  gap = F64(speeds.fastest - speeds.slowest) / F64(speeds_per_fan - 1)
  List.filled_by(speeds_per_fan, i => (F64(speeds.slowest) + gap * F64(i)) / 100.0)
}

type Trial { launch: Launch, report: Report }

fn Trial.new(worlds: Worlds, launch: Launch) -> Trial {
  Trial { launch, report: scout(worlds, launch, longest_scouting, most_crossings) }
}

// There's a guess for each crossing at which the two trials are promising.
fn guesses_between(slower: Trial, faster: Trial) -> List<Seed> {
  var guesses = List<Seed>()
  for i in 0..min(slower.report.crossings.size, faster.report.crossings.size) {
    (a, b) = (slower.report.crossings[i], faster.report.crossings[i])
    if not is_promising(a, b) { continue }
    part = a.drift / (a.drift - b.drift)
    speed = slower.launch.speed + part * (faster.launch.speed - slower.launch.speed)
    half_period = a.time + part * (b.time - a.time)
    guesses.push(Seed { launch: Launch { ..slower.launch, speed }, period: 2.0 * half_period })
  }

  guesses
}

// The two lean opposite ways, and are enough alike to be the same crossing of similar paths.
fn is_promising(a: Crossing, b: Crossing) -> Bool {
  a.drift * b.drift < 0.0
    and a.speed * b.speed > 0.0
    and (a.x - b.x).abs() < 0.5
    and (a.time - b.time).abs() < 0.4 * a.time
}
