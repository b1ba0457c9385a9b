import ./made_up { watertight }
import ./town { LeakSize }

fn finding_on(pipe: Pipe, seed: Int, number: Int) -> Finding {
  correlate(make_up(pipe, :from, seed, number), make_up(pipe, :to, seed, number))
}

test "a leak is found where it is" (place: Percent, size: LeakSize, seed: Int, number: Int) {
  pipe = Pipe { ..watertight, leak_at: place, leak_size: size }
  expect finding_on(pipe, seed, number) is :leak(leak) and (leak.place - place).abs() <= 1
}

test "a watertight pipe is quiet" (seed: Int, number: Int) {
  expect finding_on(watertight, seed, number) == :quiet
}

test "a tap never makes a leak sound quiet" (place: Percent, size: LeakSize, seed: Int) {
  pipe = Pipe { ..watertight, leak_at: place, leak_size: size, taps: 100 }
  expect finding_on(pipe, seed, 1) is :leak(_)
}

test "a leak and a tap that mask each other aren't taken for quiet" {
  pipe = Pipe { ..watertight, leak_at: 54, leak_size: 3, taps: 100 }
  expect finding_on(pipe, -24951819, 1) is :leak(_)
}

test "traffic spoils a session" (seed: Int) {
  pipe = Pipe { ..watertight, leak_at: 40, leak_size: 9, traffic: 100 }
  expect finding_on(pipe, seed, 1) == :traffic
}

test "a larger leak is stronger" (seed: Int) {
  small = finding_on(Pipe { ..watertight, leak_at: 40, leak_size: 1 }, seed, 1)
  large = finding_on(Pipe { ..watertight, leak_at: 40, leak_size: 9 }, seed, 1)
  expect small is :leak(weak) and large is :leak(strong) and weak.strength < strong.strength
}

test "recordings from different sessions show nothing, even of a large leak" (seed: Int) {
  pipe = Pipe { ..watertight, leak_at: 40, leak_size: 9 }
  expect correlate(make_up(pipe, :from, seed, 1), make_up(pipe, :to, seed, 2)) == :quiet
}

test "silence and the most extreme samples can be correlated" {
  silence = List.filled(sample_count, i16(0))
  expect correlate(silence, silence) == :quiet
  expect correlate(silence, List.filled(sample_count, i16(-32768))) == :traffic
}
