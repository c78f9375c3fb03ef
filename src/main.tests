// Starts the real main on a simulated network, disk and clock. The tests that do so are in scenes/,
// with a file for each subject, and what they share is in scenes/helpers/.
import server/scenarios

pub const listening: List<Text> = ["--listen", "127.0.0.1:8090"]

// Starts a relay with these further options, on a disk that has just these files.
pub fn with_relay(options: List<Text> = [], files: [(Str, [u8])] = [], scene: fn()) {
  scenarios.run(main, settings: listening + options, files: files, scene)
}

// Leaves it to the scene to start the relay.
pub fn with_stopped_relay(scene: fn()) { scenarios.run(main, autostart: false, scene) }
