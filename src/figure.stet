// Draws one lifter, in body's coordinates: centimeters, with y up.
//
// Each bone is drawn once, upright and at its true length, inside a group that turns about the
// joint below it. Only those turns are animated, so the bones keep their length and the foot stays
// put even between frames, where a viewer that blended the joints' positions would shorten them.
import markup
import vectors { vec2 }
import ./body { Point, bar_place, in_degrees, skeleton }
import ./descent { Squat }
import ./joints { Joint }
import ./lifter { Lifter }
import ./motion { Motion }
import ./svg { animate, number, pair, rotating }
import ./timeline { Frame }

const empty_bar_kg = 20.0

// Flesh, head and plates are only for looks. They're sized in this unit, which is about 1 cm for an
// adult.
pub fn girth(lifter: Lifter) -> F64 { (lifter.shin_cm + lifter.thigh_cm + lifter.torso_cm) / 134.0 }

// Nothing is drawn further than this from a joint or the bar, apart from the foot.
pub fn reach(lifter: Lifter) -> F64 { 31.0 * girth(lifter) }

fn bone_length(lifter: Lifter, joint: Joint) -> F64 {
  match joint {
    :ankle => lifter.shin_cm
    :knee => lifter.thigh_cm
    :hip => lifter.torso_cm
  }
}

// Puts the content's origin at a point of the foot, and tips it as the foot is tipped.
fn tipped(lifter: Lifter, origin: Point, content: Html) -> Html {
  turn = number(-in_degrees(lifter.tilt()))
  "<g transform='translate({pair(origin)})'><g transform='rotate({turn})'>{content}</g></g>"
}

// Chains what `draw` gives for the bone above each joint, with `top` at the shoulder.
fn jointed(motion: Motion, top: Html, draw: fn(Joint) -> Html) -> Html {
  lifter = motion.squat.lifter
  var chain = top
  for joint in reverse Joint.all {
    length = number(bone_length(lifter, joint))

    // Angles run counterclockwise. The knee folds that way, and the ankle and the hip the other.
    direction = if joint is :knee { 1.0 } else { -1.0 }
    chain = rotating(
      motion.timeline,
      "{draw(joint)}\n<g transform='translate(0 {length})'>{chain}</g>",
      frame => direction * in_degrees(joint.bend(lifter, motion.pose(frame))),
    )
  }

  tipped(lifter, skeleton(lifter, motion.squat.standing()).ankle, chain)
}

// A shape that tapers from a circle around the joint to a circle at the bone's far end.
fn flesh(lifter: Lifter, joint: Joint) -> Html {
  (low_radius, high_radius, inset) = match joint {
    :ankle => (3.6, 5.8, 0.0)
    :knee => (5.8, 9.5, 0.0)
    :hip => (9.5, 9.5, 5.0)
  }

  unit = girth(lifter)
  (low, high) = (number(low_radius * unit), number(high_radius * unit))
  top = number(bone_length(lifter, joint) - inset * unit)
  """
    <path class='flesh' d='M-{low} 0A{low} {low} 0 0 1 {low} 0L{high} {top}
      A{high} {high} 0 0 1 -{high} {top}Z'/>
    """
}

fn ring_opacity(motion: Motion, joint: Joint, frame: Frame) -> F64 {
  if joint.is_at_limit(motion.squat.lifter, motion.pose(frame)) { 1.0 } else { 0.0 }
}

// A joint has a ring while it's at its limit, which is bold if it's the one that limits the depth.
fn bone(motion: Motion, joint: Joint) -> Html {
  lifter = motion.squat.lifter
  weight: Literal = if motion.squat.limit == :joint(joint) { "bold" } else { "faint" }
  still = ring_opacity(motion, joint, motion.timeline.bottom_frame())
  blink = animate(motion.timeline, "opacity", frame => ring_opacity(motion, joint, frame))
  """
    <line class='bone' y2='{number(bone_length(lifter, joint))}'/>
    <g transform='scale({number(girth(lifter))})'><circle class='joint' r='2.2'/>
    <circle class='ring {weight}' r='4.6' opacity='{still}'>
    {blink}</circle></g>
    """
}

fn head_and_arm(lifter: Lifter) -> Html {
  hand = bar_place(lifter.bar_position) * lifter.torso_cm / girth(lifter)
  elbow = match lifter.bar_position {
    :high => vec2(-12.0, -24.0)
    :low => vec2(-18.0, -20.0)
    :front => vec2(26.0, -7.0)
  }

  arm = "M2 -5L{pair(elbow)}L{pair(hand)}"
  """
    <g transform='scale({number(girth(lifter))})'>
    <path class='flesh' d='M-4 0L-2 13H6L5 0Z'/><circle class='flesh' cx='3' cy='18' r='10'/>
    <path class='flesh' d='M12.5 20L15.5 15L11 13.5Z'/><circle class='eye' cx='8.5' cy='20' r='1.1'/>
    <path class='arm edge' d='{arm}'/><path class='arm' d='{arm}'/></g>
    """
}

fn barbell(lifter: Lifter) -> Html {
  place = bar_place(lifter.bar_position) * lifter.torso_cm
  (x, y) = (number(place.x), number(place.y))
  sleeve: Html = "<circle class='bar' cx='{x}' cy='{y}' r='{number(2.8 * girth(lifter))}'/>"
  if lifter.bar_kg <= empty_bar_kg { return sleeve }
  "<circle class='plate' cx='{x}' cy='{y}' r='{number(19.0 * girth(lifter))}'/>{sleeve}"
}

fn foot_on_wedge(squat: Squat) -> Html {
  lifter = squat.lifter
  bones = skeleton(lifter, squat.standing())
  shape: Html = """
    <path class='foot' transform='scale({number(lifter.foot_cm)})'
      d='M-.5 0H.5Q.52 .13 .32 .15L-.1 .33H-.44Q-.53 .15 -.5 0Z'/>
    """
  foot = tipped(lifter, bones.heel.mix(bones.toe, 0.5), shape)
  if lifter.heel_mm == 0 { return foot }

  corners = [bones.toe, bones.heel, vec2(bones.heel.x, 0.0)].map(corner => pair(corner))
  "<polygon class='wedge' points='{corners.join(" ")}'/>{foot}"
}

pub fn figure(motion: Motion) -> Html {
  lifter = motion.squat.lifter
  """
    {foot_on_wedge(motion.squat)}
    {jointed(motion, head_and_arm(lifter), joint => flesh(lifter, joint))}
    {jointed(motion, barbell(lifter), joint => bone(motion, joint))}
    """
}
