// Puts a squat into words, for the terminal and for the picture.
import unicode
import ./body { Angle, Lever, LeverJoint, Pose, degree, in_degrees }
import ./descent { Squat }
import ./joints { Joint }
import ./lift { Lift }
import ./lifter { Lifter, default_tempo }
import ./peaks { peak_nm }
import ./suggestions { Change, Suggestion }

fn whole(number: F64) -> Int {
  number.round().to_int() else panic("a lifter's ranges are finite")
}

// Adding 0 turns -0 into 0.
fn degrees_text(angle: Angle) -> Text { "{in_degrees(angle).round_to(1) + 0.0}°" }

// Returns the parts of the setup that aren't the default, or none if it all is.
pub fn setup_text(lift: Lift) -> Text? {
  lifter = lift.squat.lifter
  var parts = List<Text>()
  if lifter.bar_position is not :high { parts.push("{lifter.bar_position.name} bar") }
  if lifter.heel_mm > 0 { parts.push("{lifter.heel_mm} mm heel") }
  if lift.down_s != default_tempo { parts.push("{lift.down_s} s down") }
  if parts.is_empty() { none } else { parts.join(", ") }
}

pub fn depth_text(squat: Squat) -> Text {
  from_parallel(whole(in_degrees(squat.bottom().thigh - 90 * degree)))
}

pub fn from_parallel(below: Int) -> Text {
  if below == 0 { return "at parallel" }
  "{below.abs()}° {if below > 0 { "below" } else { "above" }} parallel"
}

pub fn limit_text(squat: Squat) -> Text {
  match squat.limit {
    :joint(joint) => "limited by the {joint.name}"
    :floor => "limited by the floor"
  }
}

pub fn lean_text(pose: Pose) -> Text { "back leans {whole(in_degrees(pose.back))}°" }

pub fn bend_text(squat: Squat, joint: Joint) -> Text {
  "{degrees_text(joint.bend(squat.lifter, squat.bottom()))} of {degrees_text(joint.range(squat.lifter))}"
}

pub fn lever_text(lever: Lever) -> Text {
  "{whole(lever.arm_cm)} cm, {whole(lever.torque_nm())} N·m"
}

fn joint_remark(squat: Squat, joint: Joint) -> Str {
  if squat.limit == :joint(joint) { return "<- the limit" }
  if joint.is_at_limit(squat.lifter, squat.bottom()) { "ran out too" } else { "" }
}

fn peak_remark(squat: Squat, joint: LeverJoint) -> Text {
  "at the bottom; peak {whole(peak_nm(squat, joint))} N·m"
}

fn levers_text(lifter: Lifter, pose: Pose) -> Text {
  LeverJoint.all.map(joint => "{joint.name} {lever_text(joint.lever(lifter, pose))}").join("; ")
}

// The shortfall is rounded up, so that nobody misses by 0°.
fn miss_text(shortfall: Angle, suggestions: [Suggestion]) -> Text {
  hope = if suggestions.is_empty() {
    "no one change would reach it"
  } else {
    "any one of these would reach it:"
  }

  "misses the goal by {degrees_text(shortfall.round_up(degree / 10))}; {hope}"
}

fn change_text(lifter: Lifter, change: Change) -> Text {
  match change.dial {
    :ankle | :knee | :hip => "{change.steps}° more at the {change.dial.name}"
    :heel => "heel of {lifter.heel_mm + change.steps} mm"
    :high_bar => "high bar"
    :low_bar => "low bar"
    :front_bar => "front bar"
  }
}

fn suggestion_text(lifter: Lifter, suggestion: Suggestion) -> Text {
  "{change_text(lifter, suggestion.change)}: {lean_text(suggestion.at_goal)}"
}

// Returns the answer to the goal, if there's one: a line that leads, and then a line for each
// detail.
pub fn outcome_lines(lift: Lift) -> List<Text> {
  attempt = lift.attempt else return []
  lifter = lift.squat.lifter
  match attempt.outcome {
    :reached(pose) => ["at the goal: {lean_text(pose)}", levers_text(lifter, pose)]
    :missed(shortfall, suggestions) =>
      [miss_text(shortfall, suggestions)] + suggestions.map(one => suggestion_text(lifter, one))
  }
}

// A terminal is wider than a panel, so a goal that's reached takes only one line here.
fn outcome_text(lift: Lift) -> Text {
  attempt = lift.attempt else return ""
  separator = if attempt.outcome is :reached(_) { "; " } else { "\n    " }
  "  {outcome_lines(lift).join(separator)}\n"
}

pub fn summary(lift: Lift) -> Text {
  squat = lift.squat
  (lifter, bottom) = (squat.lifter, squat.bottom())
  var rows = List<List<Text>>()
  for joint in Joint.all {
    rows.push(["  {joint.name}", bend_text(squat, joint), joint_remark(squat, joint)])
  }

  for joint in LeverJoint.all {
    leverage = lever_text(joint.lever(lifter, bottom))
    rows.push(["  {joint.name} leverage", leverage, peak_remark(squat, joint)])
  }

  who = if setup_text(lift) is some(setup) { "{lifter.name} ({setup})" } else { "{lifter.name}" }
  headline = "{who} is {limit_text(squat)}: stops {depth_text(squat)}, {lean_text(bottom)}"
  "{headline}\n{unicode.format_table(rows, [:left, :left, :left])}{outcome_text(lift)}"
}
