// What the benches share. test/benches.py reads the lines that these print.
import unix { Process }

// An ordinary text, of 124 bytes.
pub const filler = "Your data bundle expires soon. ".repeat(4)

// Does some work, and prints how long it took.
pub fn timed<T: Owned, E>(name: Str, work: fn() -> T fails E) -> T fails E {
  start = Clock.monotonic()
  answer = work()
  print_time(name, Clock.monotonic() - start)
  answer
}

pub fn print_time(name: Str, time: Duration) {
  Console.print("{name}: {(1000.0 * time.float_seconds()).to_fixed(3)} ms")
}

pub fn print_peak_memory() {
  :ok(_, _, peak) = Process.resource_usage() else panic("the system doesn't report memory")
  Console.print("peak memory: {peak >> 10} KB")
}
