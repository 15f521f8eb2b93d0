// Runs the real main on a simulated machine, for the tests in command/, which has a file for each
// subject.
import server/scenarios { CommandResult, run_command, write_file }

const rubric_json: Str = embed "../examples/rubric.json"
const trail_json: Str = embed "../examples/raven-ridge.json"
pub const spur_json: Str = embed "../examples/raven-spur.json"
pub const spur_gpx: Str = embed "../examples/raven-spur.gpx"

// The machine starts with the examples, in the files "rubric" and "trail".
pub fn with_tool(scene: fn()) {
  scenarios.run(
    main,
    autostart: false,
    files: [("rubric", rubric_json), ("trail", trail_json)],
    scene,
  )
}

pub fn refusal(message: Str) -> CommandResult {
  CommandResult { exit_code: 1, stderr: "trailgrade: {message}\n" }
}

pub fn turnaround(options: Str) -> CommandResult {
  run_command("turnaround rubric trail {options}")
}

// Grades the example, with one change to its text.
pub fn grade_edited(from: Str, to: Str) -> CommandResult {
  write_file("edited", trail_json.replace(from, to))
  run_command("grade rubric edited --season spring")
}

// Runs a command on the example that has a track, or on that track with another trail's text.
pub fn on_spur(command: Str, trail: Str = spur_json) -> CommandResult {
  write_file("spur", trail)
  write_file("walk.gpx", spur_gpx)
  run_command("{command} rubric spur --track walk.gpx")
}

pub const one_path = `"sections": [{"name": "All", "tags": ["path"]}]`

// Writes the file "path", a trail that's one section of plain path. It may have its own noise.
pub fn write_path(name: Str, points: Str, noise: Int? = none) {
  own_noise = if noise is some(meters) { ", \"noise\": {meters}" } else { "" }
  write_file("path", "\{\"name\": \"{name}\", \"points\": [{points}], {one_path}{own_noise}}")
}
