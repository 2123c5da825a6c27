// What a coach would draw over the figure. Like the figure, it's in centimeters with y up.
import markup
import vectors { vec2 }
import ./body { Angle, LeverJoint, Pose, center_of_weight, skeleton }
import ./figure { girth }
import ./motion { Motion }
import ./svg { animate, moving, number, pair }

// The line above the middle of the foot, and the center of weight that rides down it.
pub fn plumb_line(motion: Motion) -> Html {
  lifter = motion.squat.lifter
  symbol: Html = """
    <g transform='scale({number(girth(lifter))})'><circle class='weight' r='2.8'/>
    <path class='ink' d='M-2.8 0H2.8A2.8 2.8 0 0 1 0 2.8V-2.8A2.8 2.8 0 0 0 -2.8 0Z'/></g>
    """
  """
    <line class='plumb' y2='{number(skeleton(lifter, motion.squat.standing()).bar.y)}'/>
    {moving(motion.timeline, symbol, frame => center_of_weight(lifter, motion.pose(frame)))}
    """
}

// The bar's whole path is drawn faintly, and is inked in as the bar goes down it.
pub fn bar_trail(motion: Motion) -> Html {
  bottom_frame = motion.timeline.bottom_frame()
  path = List.filled_by(bottom_frame + 1, frame => motion.bones(frame).bar)
  var traveled: List<F64> = [0.0]
  for frame in 1..path.size {
    traveled.push(traveled[frame - 1] + (path[frame] - path[frame - 1]).length())
  }

  // One dash is as long as the path, and is pulled back by the distance that's left to go.
  total = traveled[bottom_frame]
  growth = animate(
    motion.timeline,
    "stroke-dashoffset",
    frame => total - traveled[min(frame, bottom_frame)],
  )
  points = path.map(point => pair(point)).join(" ")
  """
    <polyline class='trail ahead' points='{points}'/>
    <polyline class='trail behind' points='{points}' stroke-dasharray='{number(total)}'>
    {growth}</polyline>
    """
}

// A dashed line from the knee, at the goal's thigh angle. It runs on past the hip, as far as the
// floor and the stage's edge allow. That edge is `half_width` behind the middle of the foot.
pub fn goal_line(motion: Motion, thigh: Angle, half_width: F64) -> Html {
  lifter = motion.squat.lifter
  at_goal = skeleton(lifter, Pose { shin: 0, thigh, back: 0 })
  span = at_goal.hip - at_goal.knee
  knees = List.filled_by(motion.timeline.last_frame() + 1, frame => motion.bones(frame).knee)

  var spans = 1.4
  for knee in knees {
    spans = min(spans, (knee.x + half_width) / -span.x)
    if span.y < 0.0 { spans = min(spans, knee.y / -span.y) }
  }

  (end, unit) = (span * spans, girth(lifter))
  line: Html = """
    <line class='goal' x2='{number(end.x)}' y2='{number(end.y)}' stroke-width='{number(0.9 * unit)}'
      stroke-dasharray='{number(2.5 * unit)}'/>
    """
  moving(motion.timeline, line, frame => knees[frame])
}

// A level line from the joint to the line of the weight that it carries, which is an arrow.
fn lever_mark(motion: Motion, joint: LeverJoint) -> Html {
  (timeline, unit) = (motion.timeline, girth(motion.squat.lifter))
  levers = motion.levers(joint)
  spans = levers.map(lever => lever.load.center.x - lever.joint.x)
  arrow = moving(
    timeline,
    "<path transform='scale({number(unit)})' d='M0 -1L3 4.5H1V9H-1V4.5H-3Z'/>",
    frame => vec2(spans[frame], 0.0),
  )
  line: Html = """
    <line class='{joint.name}-arm' x2='{number(spans[timeline.bottom_frame()])}'>
    {animate(timeline, "x2", frame => spans[frame])}</line>
    """
  mark = moving(timeline, "{line}{arrow}", frame => levers[frame].joint)
  "<g class='lever {joint.name}'>{mark}</g>\n"
}

pub fn lever_marks(motion: Motion) -> Html {
  Html.join(LeverJoint.all.map(joint => lever_mark(motion, joint)))
}
