// The tests in end_to_end/, which has a file for each topic, run the real command line through
// this.
import server/scenarios
import ./end_to_end/helpers/disk { BadCard }

// Runs a scene on an empty disk. A small limit makes a few rows take several files.
pub fn with_machine(limit: RowLimit = segments.rows_per_segment, scene: fn()) {
  scenarios.run(() => with Fs = BadCard {} { run_command_line(limit) }, autostart: false, scene)
}
