// How tests run the real main on a simulated machine. The tests themselves are in command_tests/.
import server/scenarios { CommandResult }

pub data File { name: Text, text: Text }

// Plays the scene on a machine that has just these files. There `run_command` runs the real main.
// Call this once in a test, since a thorough run only damages the input of the first scene.
pub fn with_files(files: [File], scene: fn()) {
  on_disk = files.map(file => (file.name[..], file.text.bytes))
  scenarios.run(main, autostart: false, files: on_disk, scene)
}

pub fn printed(stdout: Str) -> CommandResult { CommandResult { stdout } }

pub fn refusal(message: Str) -> CommandResult {
  CommandResult { exit_code: 1, stderr: "coverage: {message}\n" }
}
