// Made-up readings, and the correlation that finds a leak in them.
//
// A leak's noise reaches the nearer end first. Neither end can tell it from hiss alone, but the two
// recordings match once one is shifted by the right delay, and that delay gives the leak's place.
// Sound crosses 1% of a pipe in one sample, so a delay in samples is also a place in percent.
import random
import ./town { End, Percent, Pipe }

const crossing = 100  // How many samples sound takes to cross a whole pipe.
const compared = 400  // How many samples are compared for each place.
const sample_count = crossing + compared

pub type Samples = List<i16> where it.size == sample_count

// The greatest amplitude of each source. A leak's depends on its size.
const hiss_level = 20
const tap_level = 30
const traffic_level = 2000

const loudest_usable = 200  // Anything louder drowns out a leak.
const weakest_leak = 30     // Hiss alone has a strength of 0, give or take 5.
const weakest_pair = 50     // A leak and a tap mask each other, so their strengths are added.

// `strength` is how well the two recordings match at that place, where 100 is perfectly.
pub data Leak { place: Percent, strength: Int }

pub type Finding = leak(Leak) | quiet | traffic

// Makes up what one end hears in the pipe's session with this number. Both ends work out the same
// events, from the seed, and keep only their own side of them.
pub fn make_up(pipe: Pipe, end: End, seed: Int, session_number: Int) -> Samples {
  var rng = random.stream(seed_for(pipe, seed), session_number)
  hiss = End.all.map(_ => noise(edit rng, hiss_level, sample_count))
  var heard = copy hiss[Int(end)]

  if pipe.leak_at is some(place) and pipe.leak_size is some(size) {
    // The speed of sound varies a little from one session to the next.
    apparent_place = (place + rng.between(-1, 1)).clamp(0, 100)
    add_source(edit heard, edit rng, 16 + 4 * size, apparent_place, end)
  }

  if rng.below(100) < pipe.taps {
    place = rng.between(0, 100)
    add_source(edit heard, edit rng, tap_level, place, end)
  }

  // A truck passes one of the ends, so the other can't know that its session was spoiled.
  if rng.below(100) < pipe.traffic and rng.choice(End.all) == end {
    for at, rumble in noise(edit rng, traffic_level, sample_count) { heard[at] += rumble }
  }

  heard.map(sample => i16(sample))
}

fn seed_for(pipe: Pipe, night_seed: Int) -> Int {
  var hash = night_seed
  for byte in pipe.name.bytes { hash = hash *% 257 +% Int(byte) }
  hash
}

fn noise(edit rng: random.Rng, level: Int, count: Size) -> List<Int> {
  List.filled_by(count, _ => rng.between(-level, level))
}

fn add_source(edit heard: [Int], edit rng: random.Rng, level: Int, place: Percent, end: End) {
  source = noise(edit rng, level, sample_count + crossing)
  for at in 0..sample_count { heard[at] += source[at + crossing - delay(place, end)] }
}

fn delay(place: Percent, end: End) -> Percent {
  match end {
    :from => place
    :to => crossing - place
  }
}

pub fn correlate(from: Samples, to: Samples) -> Finding {
  // A session that traffic spoiled at either end says nothing about the pipe.
  claim (result is :traffic) == (is_drowned_out(from) or is_drowned_out(to))

  if is_drowned_out(from) or is_drowned_out(to) { return :traffic }

  var best = Leak { place: 0, strength: 0 }, runner_up = 0
  for place in 0..=100 {
    (from_delay, to_delay) = (delay(place, :from), delay(place, :to))
    strength = likeness(from[from_delay..][..compared], to[to_delay..][..compared])
    runner_up = max(runner_up, min(strength, best.strength))
    if strength > best.strength { best = Leak { place, strength } }
  }

  is_heard = best.strength >= weakest_leak or best.strength + runner_up >= weakest_pair
  if is_heard { :leak(best) } else { :quiet }
}

fn is_drowned_out(samples: [i16]) -> Bool {
  samples.any(sample => Int(sample).abs() > loudest_usable)
}

// Returns 100 for the same sound, and about 0 for unrelated ones.
fn likeness(first: [i16], second: [i16]) -> Int {
  var shared = 0, energy = 0
  for at in 0..first.size {
    (a, b) = (Int(first[at]), Int(second[at]))
    shared += 2 * a * b
    energy += a * a + b * b
  }

  if energy == 0 { 0 } else { 100 * shared / energy }
}
