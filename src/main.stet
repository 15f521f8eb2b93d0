// The command that drives the library. Only this module reads or prints anything.
import cli
import io
import json
import system
import ./assessment { assess }
import ./course { Course }
import ./grades { Grade, Grades }
import ./report
import ./rubric { Rubric }
import ./stretch { Direction }
import ./trail_file { read_trail }
import ./turnaround { Allowance, Limits, farthest_turnaround }

// Grades a hike for effort, footing and exposure.
data Options {
  season: Text?,  // apply one of the trail's seasons
  json: Bool,     // print JSON
  command: Command,
}

type Command =
  | grade(rubric: cli.File, trail: cli.File)               // grade the route in both directions
  | turnaround(rubric: cli.File, trail: cli.File, Walker)  // find how far a walker can go

// The grades have no defaults, so that a forgotten one can't send anybody too far.
data Walker {
  effort: Grade,         // the hardest effort grade
  footing: Grade,        // the hardest footing grade
  exposure: Grade,       // the hardest exposure grade
  distance: Allowance?,  // the most meters to walk, there and back
  ascent: Allowance?,    // the most meters to climb, there and back
  from_end: Bool,        // set out from the route's end
}

Options is cli.Cli { season as "--season NAME", command as "COMMAND" }
Walker is cli.Cli

fn Walker.limits(self) -> Limits {
  grades = Grades { effort: @effort, footing: @footing, exposure: @exposure }
  Limits { grades, distance: @distance, ascent: @ascent }
}

data Failure { exit_code: u8, message: Text }

const invalid_input: u8 = 1
const unreadable_input: u8 = 2
const lost_output: u8 = 3

fn read_file(file: cli.File) -> List<u8> {
  io.read(file.path()) catch e { fail Failure { exit_code: unreadable_input, message: "{e}" } }
}

// Returns the report's title too.
fn load(rubric_file: cli.File, trail_file: cli.File, season: Str?) -> (Course, Text) {
  rubric_json = read_file(rubric_file)
  rubric = Rubric.from_json(rubric_json) catch e {
    fail Failure { exit_code: invalid_input, message: "in the rubric: {e}" }
  }

  trail_json = read_file(trail_file)
  {
    trail = read_trail(trail_json)
    course = Course(trail, rubric, season)
    (course, report.title(trail.name, course.length, season))
  } catch e {
    fail Failure { exit_code: invalid_input, message: "in the trail: {e}" }
  }
}

fn output_of(options: Options) -> Text {
  match options.command {
    :grade(rubric, trail) => {
      (course, title) = load(rubric, trail, options.season)
      assessment = assess(course)
      if options.json { return json.encode(assessment) + "\n" }
      title + "\n" + report.assessment_text(assessment)
    }
    :turnaround(rubric, trail, walker) => {
      (course, title) = load(rubric, trail, options.season)
      direction: Direction = if walker.from_end { :backward } else { :forward }
      turnaround = farthest_turnaround(course, walker.limits(), direction)
      if options.json { return json.encode(turnaround) + "\n" }
      title + "\n" + report.turnaround_text(turnaround)
    }
  }
}

fn main() -> u8 {
  options = cli.read<Options>("trailgrade") catch e { return cli.report(e) }
  output = output_of(options) catch failure {
    return io.report(failure.exit_code, "trailgrade: {system.unquoted_line(failure.message)}")
  }

  io.with_stdout(add => add(output)) catch e {
    return io.report(lost_output, "trailgrade: the output is incomplete: {e}")
  }

  0
}
