import cli
import io
import system
import ./descent { descend }
import ./lifter { read_lifters }
import ./report { summary }

// Animates a barbell squat for each lifter in a CSV file, and names the joint that limits its
// depth.
data Options {
  // a row for each lifter, below the header
  // name,shin_cm,thigh_cm,torso_cm,foot_cm,body_kg,bar_kg,ankle_deg,knee_deg,hip_deg
  lifters: cli.File,
}

Options is cli.Cli { lifters as "LIFTERS.csv" }

// Prints the message on standard error, with any control characters escaped, and returns the code.
fn report_error(exit_code: u8, message: Str) -> u8 {
  io.report(exit_code, "squat: {system.unquoted_line(message)}")
}

fn main() -> u8 {
  options = cli.read<Options>("squat") catch e { return cli.report(e) }
  text = io.read_text(options.lifters.path()) catch e { return report_error(2, "{e}") }
  squats = read_lifters(text).map(lifter => descend(lifter)) catch e {
    return report_error(1, "{e}")
  }

  io.write_stdout(squats.map(squat => summary(squat)).join("\n")) catch e {
    return report_error(3, "{e}")
  }

  0
}
