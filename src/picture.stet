// Lays the lifters out side by side, all to one scale, as an animated SVG file.
import markup
import ./body { skeleton }
import ./card { card, panel_width }
import ./descent { Squat }
import ./figure { figure, reach }
import ./gauges { full_scale_nm, gauges }
import ./goal { Goal, thigh_at }
import ./lift { Lift }
import ./marks { bar_trail, goal_line, lever_marks, plumb_line }
import ./motion { Motion }
import ./nameplate { name_clip, nameplate }
import ./report { depth_text, from_parallel, lean_text, limit_text, outcome_lines, setup_text }
import ./svg { number }
import ./timeline { Timeline, timelines_for }

// These are in pixels.
const gauges_end_y = 714
const line_height = 20
const legend_height = 88
const floor_y = 510
const stage_width = 380.0
const stage_height = 425.0

// Lifters take these in turn. Each is a class in style.html.
type Tint = teal | violet | green | rose

const style: Html = embed "style.html"
const legend: Html = embed "legend.html"

// Returns the most pixels per centimeter at which this lifter stays on the stage.
fn largest_scale(squat: Squat) -> F64 {
  lifter = squat.lifter
  var half_width = lifter.foot_cm * 0.55, height = 0.0
  for pose in squat.poses {
    bones = skeleton(lifter, pose)
    for point in [bones.ankle, bones.knee, bones.hip, bones.shoulder, bones.bar] {
      half_width = max(half_width, point.x.abs() + reach(lifter))
      height = max(height, point.y + reach(lifter))
    }
  }

  min(stage_width / 2.0 / half_width, stage_height / height)
}

fn heading(lift: Lift) -> Html {
  lifter = lift.squat.lifter
  setup: Html = if setup_text(lift) is some(text) {
    " · <tspan class='setup'>{text}</tspan>"
  } else {
    ""
  }

  """
    {nameplate(lifter.name)}
    <text class='note' y='60'>shin {number(lifter.shin_cm)} · thigh {number(lifter.thigh_cm)} · torso {number(lifter.torso_cm)} · foot {number(lifter.foot_cm)} cm</text>
    <text class='note' y='78'>body {number(lifter.body_kg)} kg · bar {number(lifter.bar_kg)} kg{setup}</text>
    """
}

fn verdict(squat: Squat) -> Html {
  """
    <text class='verdict' y='{floor_y + 32}'>{limit_text(squat)}</text>
    <text y='{floor_y + 53}'>stops {depth_text(squat)}, {lean_text(squat.bottom())}</text>
    """
}

fn outcome_rows(lift: Lift) -> List<Html> {
  var rows = List<Html>()
  for row, line in outcome_lines(lift) {
    weight: Literal = if row == 0 { "lead" } else { "detail" }
    rows.push("<text class='{weight}' y='{gauges_end_y + 2 + row * line_height}'>{line}</text>")
  }

  rows
}

fn goal_key(goal: Goal) -> Html {
  """
    <path class='goal' stroke-width='2' stroke-dasharray='5 2' d='M-190 76H-171'/>
    <text x='-164' y='80'>thigh's angle at the goal, {from_parallel(goal)}</text>
    """
}

// The panel's origin is at the top, over the middle of the foot.
fn panel(
  lift: Lift,
  timeline: Timeline,
  position: Size,
  panel_height: Int,
  scale: F64,
  full_nm: F64,
) -> Html {
  motion = Motion(lift.squat, timeline)
  dashed: Html = if lift.attempt is some(attempt) {
    goal_line(motion, thigh_at(attempt.goal), stage_width / 2.0 / scale)
  } else {
    ""
  }

  half = panel_width / 2
  tint = Tint.all[position % Tint.all.size]
  """
    <g class='lifter {tint.name}' transform='translate({position * panel_width + half})'>
    {card(panel_height)}
    {heading(lift)}
    <g class='stage' transform='translate(0 {floor_y}) scale({scale.round_to(4)} {-scale.round_to(4)})'>
    {figure(motion)}
    {plumb_line(motion)}
    {bar_trail(motion)}
    {dashed}
    {lever_marks(motion)}</g>
    <path class='floor' d='M{20 - half} {floor_y + 1}H{half - 20}'/>
    {verdict(lift.squat)}
    <g transform='translate(0 {floor_y + 100})'>{gauges(motion, full_nm)}</g>
    <g class='outcome'>{outcome_rows(lift)}</g>
    </g>

    """
}

// Everyone has the same goal, if any.
pub fn picture(lifts: [Lift]) -> Text {
  require lifts.size > 0

  scale = lifts.map(lift => largest_scale(lift.squat)).min() else panic("there's a lifter")
  full_nm = full_scale_nm(lifts)
  most_lines = lifts.map(lift => outcome_lines(lift).size).max() else panic("there's a lifter")
  panel_height = gauges_end_y + most_lines * line_height
  timelines = timelines_for(lifts.map(lift => lift.down_s))
  panels = List.filled_by(
    lifts.size,
    at => panel(lifts[at], timelines[at], at, panel_height, scale, full_nm),
  )

  goal = lifts[0].attempt?.goal
  key: Html = if goal is some(depth) { goal_key(depth) } else { "" }
  width = lifts.size * panel_width
  page_height = panel_height + legend_height + if goal is none { 0 } else { line_height }
  file: Html = """
    <svg xmlns='http://www.w3.org/2000/svg' width='{width}' height='{page_height}' viewBox='0 0 {width} {page_height}'>
    <title>A squat for your bones</title>
    {style}{name_clip()}
    <rect class='page' width='{width}' height='{page_height}'/>
    {panels}<g class='legend' transform='translate({width / 2} {panel_height + 15})'>{legend}{key}</g></svg>

    """
  file.xml()
}
