// The tests of whole commands are in commands/, with a file for each subject.
import server/scenarios

// Runs a test's commands through the real main, on a simulated machine with an empty disk.
pub fn with_machine(scene: fn()) { scenarios.run(main, autostart: false, scene) }
