// The bars below a figure, which fill as it moves. They're in pixels, centered on x = 0.
import markup
import ./body { LeverJoint, Pose }
import ./joints { Joint }
import ./lift { Lift }
import ./lifter { Lifter }
import ./motion { Motion }
import ./peaks { peak_nm }
import ./report { bend_text, lever_text }
import ./svg { animate, number }
import ./timeline { Frame, Timeline }

const row_height = 20
const full_width = 160.0

// Returns the torque that fills a leverage gauge. Everyone is drawn to one scale, so it's the
// largest of all their peaks.
pub fn full_scale_nm(lifts: [Lift]) -> F64 {
  require lifts.size > 0

  peaks = lifts.flat_map(lift => LeverJoint.all.map(joint => peak_nm(lift.squat, joint).abs()))
  peaks.max() else panic("there's a lifter")
}

fn gauge(
  timeline: Timeline,
  row: Int,
  style: Literal,
  label: Str,
  reading: Str,
  fill: fn(Frame) -> F64,
) -> Html {
  """
    <g class='gauge {style}' transform='translate(0 {row * row_height})'>
    <text class='label' x='-100'>{label}</text><text class='reading' x='78'>{reading}</text>
    <rect class='track' x='-90' y='-10' height='11' width='{full_width}'/>
    <rect class='fill' x='-90' y='-10' height='11' width='{number(full_width * fill(timeline.bottom_frame()))}'>
    {animate(timeline, "width", frame => full_width * fill(frame))}</rect></g>

    """
}

// Returns how much of the joint's range is used, which is all of it at the limit even if that's 0.
// On a wedge the ankle's bend can be negative, which uses none.
fn share_used(joint: Joint, lifter: Lifter, pose: Pose) -> F64 {
  if joint.is_at_limit(lifter, pose) { return 1.0 }

  bend = joint.bend(lifter, pose)
  if bend < 0 { 0.0 } else { F64(bend) / F64(joint.range(lifter)) }
}

fn bend_gauge(motion: Motion, row: Int, joint: Joint) -> Html {
  squat = motion.squat
  style: Literal = if squat.limit == :joint(joint) { "limiting" } else { "bend" }
  gauge(motion.timeline, row, style, "{joint.name} bend", bend_text(squat, joint), frame => {
    share_used(joint, squat.lifter, motion.pose(frame))
  })
}

fn lever_gauge(motion: Motion, row: Int, joint: LeverJoint, full_nm: F64) -> Html {
  levers = motion.levers(joint)
  reading = lever_text(levers[motion.timeline.bottom_frame()])
  gauge(motion.timeline, row, joint.name, "{joint.name} leverage", reading, frame => {
    levers[frame].torque_nm().abs() / full_nm
  })
}

// `full_nm` comes from `full_scale_nm`.
pub fn gauges(motion: Motion, full_nm: F64) -> Html {
  require full_nm > 0.0  // The weight is ahead of the ankle, so even standing takes some torque.

  var rows = List<Html>()
  for joint in Joint.all { rows.push(bend_gauge(motion, rows.size, joint)) }
  for joint in LeverJoint.all { rows.push(lever_gauge(motion, rows.size, joint, full_nm)) }

  "<g class='gauge'><text class='reading note' x='78' y='-17'>at the bottom</text></g>\n{rows}"
}
