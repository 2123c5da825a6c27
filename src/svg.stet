// SVG animations that all run on the timeline's clock.
//
// Each takes its value at every frame, and the viewer blends from one to the next. Also give the
// animated element its value at the bottom of the squat, for viewers that only show a still.
import markup
import ./body { Point }
import ./timeline { Frame, bottom_frame, frames_per_second, last_frame }

const seconds = F64(last_frame) / F64(frames_per_second)

pub fn number(value: F64) -> Text { "{value.round_to(2) + 0.0}" }  // Adding 0 turns -0 into 0.

pub fn pair(point: Point) -> Text { "{number(point.x)} {number(point.y)}" }

// Html won't take data in an animation's `values`, which could set a link. So this opts out of
// escaping, and has to be given nothing but literals and numbers.
fn animation(opening: Str, value: fn(Frame) -> Text) -> Html {
  values = List.filled_by(last_frame + 1, frame => value(frame)).join(";")
  markup.any_html("<{opening} dur='{seconds}s' repeatCount='indefinite' values='{values}'/>")
}

// Turns the content about the origin.
pub fn rotating(content: Html, degrees: fn(Frame) -> F64) -> Html {
  motion = animation(
    "animateTransform attributeName='transform' type='rotate'",
    frame => number(degrees(frame)),
  )
  "<g transform='rotate({number(degrees(bottom_frame))})'>{motion}\n{content}</g>"
}

// Carries the content's origin to a point.
pub fn moving(content: Html, point: fn(Frame) -> Point) -> Html {
  motion = animation(
    "animateTransform attributeName='transform' type='translate'",
    frame => pair(point(frame)),
  )
  "<g transform='translate({pair(point(bottom_frame))})'>{motion}\n{content}</g>"
}

pub fn animate(attribute: Literal, value: fn(Frame) -> F64) -> Html {
  animation("animate attributeName='{attribute}'", frame => number(value(frame)))
}
