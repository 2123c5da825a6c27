"""Checks that the figure is the lifter's body, in balance and on time."""
import re

from .figure import angles, bends, joints
from .model import center, sole, tilt, weights
from .viewer import SVG, corners, drawn, place, with_class

FRAMES_PER_SECOND = 25
PAUSE_FRAMES = 38  # at the bottom
RISING_FRAMES = 2 * FRAMES_PER_SECOND


def check_pose(lifter, stage, time):
    ankle, knee, hip, shoulder, _ = points = joints(stage, time)
    bones = [knee - ankle, hip - knee, shoulder - hip]
    for bone, length in zip(bones, [lifter.shin_cm, lifter.thigh_cm, lifter.torso_cm]):
        assert abs(abs(bone) - length) < 1e-9, "a bone changed its length"

    [(_, origin, unit)] = drawn(stage, time, "foot")
    [(_, *at_start)] = drawn(stage, 0, "foot")
    assert (origin, unit, ankle) == (*at_start, joints(stage, 0).ankle), "the foot moved"

    for (_, bend, limit), least in zip(bends(lifter, stage, time), [-tilt(lifter), 0, 0]):
        assert least - 1e-9 <= bend <= limit + 1e-9, "a joint is past its limit"

    assert abs(center(weights(lifter, points).whole).real) <= 0.21, "the lifter is off balance"


def check_footing(lifter, stage):
    """Checks that the sole lies on the floor or on its wedge, and that the ankle tips with it."""
    heel, toe = sole(lifter)
    [(_, origin, unit)] = drawn(stage, 0, "foot")
    assert abs(unit - (toe - heel)) < 1e-9 and origin == complex(0, round(heel.imag / 2, 2))
    assert abs(joints(stage, 0).ankle - heel - unit * (.25 + .28j)) < 0.01, "the ankle left the foot"

    wedges = drawn(stage, 0, "wedge")
    assert len(wedges) == (lifter.heel_mm > 0)
    for wedge, origin, unit in wedges:
        assert (origin, unit) == (0, 1)
        for corner, expected in zip(corners(wedge), [toe, heel, heel.real], strict=True):
            assert abs(corner - expected) < 0.01, "the wedge doesn't fit under the sole"
        assert abs(corners(wedge)[1].imag - lifter.heel_mm / 10) < 0.01


def check_carry(lifter, stage, frame):
    """Checks that the bar is where this lifter carries it, and that the hand is on it."""
    _, _, hip, shoulder, bar = joints(stage, frame)
    up, ahead = shoulder - hip, (shoulder - hip) * -1j
    offset = {"high": -.1 * ahead, "low": -.1 * ahead - .15 * up, "front": .1 * ahead}
    assert abs(bar - shoulder - offset[lifter.bar_position]) < 0.01, "the bar is astray"
    if lifter.bar_position == "front":
        assert angles(stage, frame).back <= 45 + 1e-9, "the bar would roll off"

    for arm, origin, unit in drawn(stage, frame, "arm"):
        hand = complex(*map(float, arm.get("d").rpartition("L")[2].split()))
        assert abs(origin + unit * hand - bar) < 0.1, "the hand is off the bar"


def check_tempo(lifter, stage, frame_count, bottom_frame):
    """Checks that the thigh eases down in the lifter's own seconds, pauses, and is up in two."""
    top, bottom = (angles(stage, frame).thigh for frame in [0, bottom_frame])
    down_frames = FRAMES_PER_SECOND * lifter.down_s
    start, last_frame = bottom_frame - down_frames, frame_count - 1
    assert last_frame == bottom_frame + PAUSE_FRAMES + RISING_FRAMES
    for frame in range(frame_count):
        share = min((frame - start) / down_frames, (last_frame - frame) / RISING_FRAMES, 1)
        if share <= 0:
            assert joints(stage, frame) == joints(stage, 0), "the lifter should be standing"
        else:
            due = top + (bottom - top) * (3 * share ** 2 - 2 * share ** 3)
            assert -1e-9 < due - angles(stage, frame).thigh < 0.01 + 1e-9, "the lifter is off tempo"


def check_staging(panel, stage, frame_count):
    """Checks how the centimeters that are measured above become the body that's seen."""
    floor_y, x_scale, y_scale = map(float, re.fullmatch(
        r"translate\(0 (\S+)\) scale\((\S+) (\S+)\)", stage.get("transform")).groups())
    assert x_scale == -y_scale > 0, "a bone would change its length as it turns"
    [floor], [card] = with_class(panel, "floor"), with_class(panel, "card")
    [line_y] = re.fullmatch(r"M\S+ (\S+)H\S+", floor.get("d")).groups()
    assert abs(float(line_y) - floor_y) <= 1, "the heels are off the floor"

    heading_y = float(panel.findall(SVG + "text[@class='note']")[-1].get("y"))
    for frame in range(frame_count):
        shin, thigh, torso, *_ = drawn(stage, frame, "flesh")  # The rest is the head.
        for limb, bone in zip([shin, thigh, torso], drawn(stage, frame, "bone"), strict=True):
            assert limb[1:] == bone[1:], "a limb left its bone"
        for shape, origin, unit in (placed for child in stage for placed in place(child, frame)):
            if shape.tag == SVG + "circle":
                middle = complex(float(shape.get("cx", 0)), float(shape.get("cy", 0)))
                at = (origin + unit * middle) * x_scale
                radius = abs(unit) * float(shape.get("r")) * x_scale
                assert abs(at.real) + radius < float(card.get("width")) / 2, "it's off the panel"
                assert floor_y - at.imag - radius > heading_y, "the figure covers the heading"
