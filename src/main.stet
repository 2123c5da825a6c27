import cli
import io
import parallel
import system
import ./descent { descend }
import ./goal { Goal }
import ./lift { Lift, lift }
import ./picture { picture }
import ./report { summary }
import ./team { read_team }

// Animates a barbell squat for each lifter in a CSV file, and names the joint that limits its
// depth.
data Options {
  // a row for each lifter, below the header
  // name,shin_cm,thigh_cm,torso_cm,foot_cm,body_kg,bar_kg,ankle_deg,knee_deg,hip_deg
  // to which you may add heel_mm (0 to 50), bar_position (high, low or front)
  // and down_s (1 to 10)
  lifters: cli.File,
  out: cli.File?,  // where to save the animation, in place of squat.svg
  goal: Goal?,     // a depth to aim for, from 0 to 45 degrees below parallel
}

Options is cli.Cli {
  lifters as "LIFTERS.csv", out as "-o --out FILE", goal as "--goal N"
}

table Failure | exit_code: u8 {
  bad_lifter  | 1
  bad_command | 2
  lost_output | 3
}

// Prints the message on standard error, with any control characters escaped, and returns the code.
fn Failure.report(self, message: Str) -> u8 {
  io.report(@exit_code, "squat: {system.unquoted_line(message)}")
}

// The line makes way, to standard output, if the animation itself goes to standard error.
fn name_ignored(columns: [Text], output: Path) {
  if columns.is_empty() { return }

  line = system.unquoted_line("squat: ignoring unknown columns: {columns.join(", ")}")
  if io.is_same_file(output, "/dev/stderr") {
    io.write_stdout("{line}\n")
  } else {
    io.print_error("{line}")
  }
}

// The report makes way, to standard error, if the animation itself goes to standard output.
fn save_and_report(lifts: [Lift], output: Path) {
  is_stdout_taken = io.is_same_file(output, "/dev/stdout")
  io.save_or_print(output, add => add(picture(lifts)))

  report = lifts.map(one => summary(one)).join("\n")
  if is_stdout_taken { io.print_error(report.trim_end()) } else { io.write_stdout(report) }
}

fn main() -> u8 {
  options = cli.read<Options>("squat") catch e { return cli.report(e) }
  input = options.lifters.path()
  output: Path = options.out?.path() else "squat.svg"

  text = io.read_text(input) catch e { return Failure.bad_command.report("{e}") }
  is_clash = io.is_same_file(input, output) catch e { return Failure.lost_output.report("{e}") }
  if is_clash {
    return Failure.bad_command.report("the animation would overwrite the lifters")
  }

  team = read_team(text) catch e { return Failure.bad_lifter.report("{e}") }

  // This comes before anyone is refused for their balance, which an ignored column may explain.
  name_ignored(team.ignored_columns, output) catch e { return Failure.lost_output.report("{e}") }

  squats = team.entries.map(entry => (descend(entry.lifter), entry.down_s)) catch e {
    return Failure.bad_lifter.report("{e}")
  }

  lifts = parallel.map(squats, ((squat, down_s)) => lift(squat, down_s, options.goal))
  save_and_report(lifts, output) catch e { return Failure.lost_output.report("{e}") }

  0
}
