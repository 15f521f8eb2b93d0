// The command that drives the library. Only this module reads or prints anything.
import cli
import io
import json
import system
import ./assessment { assess }
import ./course { Course }
import ./report
import ./rubric { Rubric }
import ./trail_file { read_trail }

// Grades a hike for effort, footing and exposure.
data Options { command: Command }

type Command =
  | grade(rubric: cli.File, trail: cli.File, Common)  // grade the whole route, in both directions

data Common {
  season: Text?,  // apply one of the trail's seasons
  json: Bool,     // print JSON
}

Options is cli.Cli { command as "COMMAND" }
Common is cli.Cli { season as "--season NAME" }

data Failure { exit_code: u8, message: Text }

const invalid_input: u8 = 1
const unreadable_input: u8 = 2
const lost_output: u8 = 3

fn read_file(file: cli.File) -> List<u8> {
  io.read(file.path()) catch e { fail Failure { exit_code: unreadable_input, message: "{e}" } }
}

// Returns the report's title too.
fn load(rubric_file: cli.File, trail_file: cli.File, season: Str?) -> (Course, Text) {
  rubric_json = read_file(rubric_file)
  rubric = Rubric.from_json(rubric_json) catch e {
    fail Failure { exit_code: invalid_input, message: "in the rubric: {e}" }
  }

  trail_json = read_file(trail_file)
  {
    trail = read_trail(trail_json)
    course = Course(trail, rubric, season)
    (course, report.title(trail.name, course.length, season))
  } catch e {
    fail Failure { exit_code: invalid_input, message: "in the trail: {e}" }
  }
}

fn output_of(command: Command) -> Text {
  match command {
    :grade(rubric, trail, common) => {
      (course, title) = load(rubric, trail, common.season)
      assessment = assess(course)
      if common.json {
        json.encode(assessment) + "\n"
      } else {
        title + "\n" + report.assessment_text(assessment)
      }
    }
  }
}

fn main() -> u8 {
  options = cli.read<Options>("trailgrade") catch e { return cli.report(e) }
  output = output_of(options.command) catch failure {
    return io.report(failure.exit_code, "trailgrade: {system.unquoted_line(failure.message)}")
  }

  io.with_stdout(add => add(output)) catch e {
    return io.report(lost_output, "trailgrade: the output is incomplete: {e}")
  }

  0
}
