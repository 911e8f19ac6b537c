// What a script has used so far.

import unix

// Scripts run side by side, so a clock would count the others' work too.
pub fn cpu_time() -> Duration {
  :ok(user, system, _) = Process.resource_usage() else panic("the time used isn't known")
  1us * (user + system)
}

pub fn peak_bytes() -> Int {
  :ok(_, _, peak) = Process.resource_usage() else panic("the peak memory isn't known")
  peak
}
