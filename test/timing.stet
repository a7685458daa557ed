// Times a call for the scripts. This file has no main, so it isn't a script itself.

// Does the work, and prints how long it took. It panics if that was longer than the limit.
pub fn timed<T, E>(name: Str, work: fn() -> T fails E, limit: Duration? = none) -> T fails E {
  start = Clock.monotonic()
  answer = work()
  taken = Clock.monotonic() - start
  Console.print("  {name.pad_end(16)} {"{taken.ms()}".pad_start(5)} ms")
  if limit is some(longest) and taken > longest { panic("that took longer than its limit") }
  answer
}
