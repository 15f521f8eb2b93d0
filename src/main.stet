// The command that drives the library. Only this module reads or prints anything.
import cli
import io
import json
import system
import ./assessment { assess }
import ./course { Course, Trail, added_point_keeps_course, has_added_point }
import ./gpx { read_track }
import ./grades { Grade, Grades }
import ./profile { ProfileError }
import ./report
import ./rounding { Precision, exact }
import ./rubric { Rubric }
import ./stretch { Direction }
import ./track { Track }
import ./trail_file { read_trail }
import ./turnaround { Allowance, Limits, farthest_turnaround }
import ./units { Meters }

// Grades a hike for effort, footing and exposure.
data Options {
  season: Text?,     // apply one of the trail's seasons
  track: cli.File?,  // take the trail's points from a GPX file
  json: Bool,        // print JSON
  round: RoundTo?,   // print distances as multiples of N meters
  command: Command,
} where round is none or not json, "--round can't be used with --json, which is always exact"

type RoundTo = Int where 1 <= it <= 1000

type Command =
  | grade(rubric: cli.File, trail: cli.File)               // grade the route in both directions
  | turnaround(rubric: cli.File, trail: cli.File, Walker)  // find how far a walker can go

// The grades have no defaults, so that a forgotten one can't send anybody too far.
data Walker {
  effort: Grade,         // the hardest effort grade
  footing: Grade,        // the hardest footing grade
  exposure: Grade,       // the hardest exposure grade
  distance: Allowance?,  // the most meters to walk, there and back
  ascent: Allowance?,    // the most meters to climb, there and back
  from_end: Bool,        // set out from the route's end
}

Options is cli.Cli {
  season as "--season NAME", track as "--track FILE", round as "--round N", command as "COMMAND"
}

Walker is cli.Cli

fn Options.precision(self) -> Precision {
  claim result.units == if @round is some(meters) { meters * 1000 } else { 1 }

  if @round is some(meters) { Meters(meters) } else { exact }
}

fn Walker.limits(self) -> Limits {
  grades = Grades { effort: @effort, footing: @footing, exposure: @exposure }
  Limits { grades, distance: @distance, ascent: @ascent }
}

data Failure { exit_code: u8, message: Text }

const invalid_input: u8 = 1
const unreadable_input: u8 = 2
const lost_output: u8 = 3

fn read_file(file: cli.File) -> List<u8> {
  io.read(file.path()) catch e { fail Failure { exit_code: unreadable_input, message: "{e}" } }
}

fn output_of(options: Options) -> Text {
  (rubric_file, trail_file) = match options.command {
    :grade(rubric, trail) | :turnaround(rubric, trail, _) => (rubric, trail)
  }

  rubric_json = read_file(rubric_file)
  rubric = Rubric.from_json(rubric_json) catch e {
    fail Failure { exit_code: invalid_input, message: "in the rubric: {e}" }
  }

  trail_json = read_file(trail_file)
  track = options.track.map(file => track_in(file))
  answer(read_trail(trail_json, track), rubric, options) catch e {
    source = if e is ProfileError(_) and options.track is not none { "track" } else { "trail" }
    fail Failure { exit_code: invalid_input, message: "in the {source}: {e}" }
  }
}

fn track_in(file: cli.File) -> Track {
  gpx = read_file(file)
  read_track(gpx) catch e {
    fail Failure { exit_code: invalid_input, message: "in the track: {e}" }
  }
}

// All that the command prints, once its files have been read.
fn answer(trail: Trail, rubric: Rubric, options: Options) -> Text {
  answer_for(trail.name, Course(trail, rubric, options.season), options)
}

fn answer_for(name: Str, course: Course, options: Options) -> Text {
  // The report is given the exact results, so rounding has no say in a grade or in the advice.
  claim before report.assessment_text(shown, _) { assess(course) returned shown }
  claim before report.turnaround_text(shown, direction, _) {
    farthest_turnaround(course, _, direction) returned shown
  }

  precision = options.precision()
  title = report.title(name, course.length, options.season, precision)
  match options.command {
    :grade(_, _) => {
      assessment = assess(course)
      if options.json { return json.encode(assessment) + "\n" }
      title + "\n" + report.assessment_text(assessment, precision)
    }
    :turnaround(_, _, walker) => {
      direction: Direction = if walker.from_end { :backward } else { :forward }
      turnaround = farthest_turnaround(course, walker.limits(), direction)
      if options.json { return json.encode(turnaround) + "\n" }
      title + "\n" + report.turnaround_text(turnaround, direction, precision)
    }
  }
}

// A point that's added along an unchanged slope changes nothing that either command prints.
pub proof fn added_point_keeps_the_answer(
  trail: Trail,
  denser: Trail,
  at: Int,
  rubric: Rubric,
  options: Options,
) {
  require has_added_point(trail, denser, at)
  claim if answer(trail, rubric, options) returns text {
    if answer(denser, rubric, options) returns other { other == text }
  }

  claim if answer(trail, rubric, options) returns _ { not (answer(denser, rubric, options) fails) }

  added_point_keeps_course(trail, denser, at, rubric, options.season)
}

fn main() -> u8 {
  claim if result == 0 {
    any answer(_, _, _) returned text { io.printed() == text }
  }

  options = cli.read<Options>("trailgrade") catch e { return cli.report(e) }
  output = output_of(options) catch failure {
    return io.report(failure.exit_code, "trailgrade: {system.unquoted_line(failure.message)}")
  }

  io.with_stdout(add => add(output)) catch e {
    return io.report(lost_output, "trailgrade: the output is incomplete: {e}")
  }

  0
}
