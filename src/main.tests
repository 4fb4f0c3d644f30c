// Only this file can see `main`. The tests that run it are in command/, with a file for each
// subject.
import server/scenarios

// Runs `steps` on a simulated machine that has the command installed.
pub fn with_command(steps: fn()) { scenarios.run(main, autostart: false, steps) }
