// What the scripts in test/ measure with. Each of those is a program of its own, since only a built
// process shows real memory and time. Tests of the package's answers are in tests/, or beside their
// modules.
import unix { Process }

pub data Failed { why: Text }

// Returns the most bytes that the process has held so far.
pub fn peak_memory() -> Int {
  :ok(_, _, bytes) = Process.resource_usage() else fail Failed { why: "can't measure memory" }
  bytes
}

pub fn cpu_micros() -> Int {
  :ok(user, system, _) = Process.resource_usage() else fail Failed { why: "can't measure time" }
  user + system
}
