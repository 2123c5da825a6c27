// Each lifter's panel has a card behind it. These are in pixels, from the panel's origin, which is
// at the middle of its top edge.
import markup

pub const panel_width = 420

const margin = 6  // on every side, between the panel's edge and the card's
const corner_radius = 12

pub const card_left = margin - panel_width / 2
pub const card_top = margin
pub const card_width = panel_width - 2 * margin

pub fn card(panel_height: Int) -> Html {
  "<rect class='card' x='{card_left}' y='{card_top}' width='{card_width}' height='{panel_height - 2 * margin}' rx='{corner_radius}'/>"
}
