// SVG animations that run on a lifter's timeline.
//
// Each takes its value at every frame, and the viewer blends from one to the next. Also give the
// animated element its value at the bottom of the squat, for viewers that only show a still.
import markup
import ./body { Point }
import ./timeline { Frame, Timeline, frames_per_second }

pub fn number(value: F64) -> Text { "{value.round_to(2) + 0.0}" }  // Adding 0 turns -0 into 0.

pub fn pair(point: Point) -> Text { "{number(point.x)} {number(point.y)}" }

// Html won't take data in an animation's `values`, which could set a link. So this opts out of
// escaping, and has to be given nothing but literals and numbers.
fn animation(timeline: Timeline, opening: Str, value: fn(Frame) -> Text) -> Html {
  seconds = F64(timeline.last_frame()) / F64(frames_per_second)
  values = List.filled_by(timeline.last_frame() + 1, frame => value(frame)).join(";")
  markup.any_html("<{opening} dur='{seconds}s' repeatCount='indefinite' values='{values}'/>")
}

// Turns the content about the origin.
pub fn rotating(timeline: Timeline, content: Html, degrees: fn(Frame) -> F64) -> Html {
  motion = animation(
    timeline,
    "animateTransform attributeName='transform' type='rotate'",
    frame => number(degrees(frame)),
  )
  "<g transform='rotate({number(degrees(timeline.bottom_frame()))})'>{motion}\n{content}</g>"
}

// Carries the content's origin to a point.
pub fn moving(timeline: Timeline, content: Html, point: fn(Frame) -> Point) -> Html {
  motion = animation(
    timeline,
    "animateTransform attributeName='transform' type='translate'",
    frame => pair(point(frame)),
  )
  "<g transform='translate({pair(point(timeline.bottom_frame()))})'>{motion}\n{content}</g>"
}

pub fn animate(timeline: Timeline, attribute: Literal, value: fn(Frame) -> F64) -> Html {
  animation(timeline, "animate attributeName='{attribute}'", frame => number(value(frame)))
}
