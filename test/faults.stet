// How a script ends. Each of its checks returns what's wrong, if anything is.

// Logs the faults, and returns the script's exit code.
pub fn report(checked: [Text?]) -> u8 {
  faults = checked.filter_map(fault => fault)
  for fault in faults { Log.line("{fault}") }
  if faults.is_empty() { 0 } else { 1 }
}
