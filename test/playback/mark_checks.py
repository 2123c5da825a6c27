"""Checks the marks over the figure, and the gauges below it, against the figure itself."""
import re

from .figure import bends, joints
from .model import center, torques, weights
from .viewer import SVG, animated, corners, drawn, is_red, place, with_class


def check_marks(lifter, stage, frame, bottom_frame):
    points = joints(stage, frame)
    [(_, origin, _)] = drawn(stage, frame, "weight")
    assert abs(origin - center(weights(lifter, points).whole)) < 0.03, "the weight's mark is astray"

    # The trail ends at the bar on the way down, and then stays whole.
    [(trail, _, _)] = drawn(stage, frame, "behind")
    passed = corners(trail)[:min(frame, bottom_frame) + 1]
    assert abs(passed[-1] - joints(stage, len(passed) - 1).bar) < 0.03, "the trail left the bar"
    shown = float(trail.get("stroke-dasharray")) - animated(trail, "stroke-dashoffset", frame)
    assert abs(shown - sum(abs(b - a) for a, b in zip(passed, passed[1:]))) < 0.1


def check_rings(lifter, stage, frame, style):
    """Checks that a joint is ringed just while it's at its limit, and boldly if it's to blame."""
    rings = drawn(stage, frame, "ring")
    ankle, knee, hip, _, _ = joints(stage, frame)
    for (ring, origin, _), joint, (name, bend, limit) in zip(
            rings, [ankle, knee, hip], bends(lifter, stage, frame), strict=True):
        assert origin == joint, "a ring is off its joint"
        is_at_limit = abs(bend - limit) < 1e-9
        assert animated(ring, "opacity", frame) == int(is_at_limit), "the wrong joint is ringed"
        assert is_red(style[ring]["stroke"])
        is_bold = float(style[ring]["stroke-width"]) > 2
        assert is_bold == (name == lifter.limit), "the wrong ring is bold"


def check_levers(lifter, stage, frame):
    points = joints(stage, frame)
    loads = weights(lifter, points)
    for name, joint, above in [("hip", points.hip, loads.above_hip),
                               ("knee", points.knee, loads.above_knee)]:
        [(line, origin, _)] = drawn(stage, frame, name + "-arm")
        assert abs(origin - joint) < 0.03, "a lever is off its joint"
        assert abs(origin.real + animated(line, "x2", frame) - center(above).real) < 0.03
        [mark] = with_class(stage, name)
        [arrow] = [at for element, at, _ in place(mark, frame) if element.tag == SVG + "path"]
        assert abs(arrow - complex(center(above).real, joint.imag)) < 0.03, "an arrow is astray"


def gauge_for(panel, label):
    """Returns the label, reading, track and fill of a gauge."""
    [gauge] = [gauge for gauge in with_class(panel, "gauge") if gauge[0].text == label]
    return gauge


def check_bend_gauges(lifter, panel, played, bottom_frame, style):
    """`played` has the lifter's bends at each frame."""
    for frames in zip(*played):
        name, bottom_bend, limit = frames[bottom_frame]
        label, reading, track, fill = gauge_for(panel, f"{name} bend")
        shown = re.fullmatch(r"(\S+)° of (\S+)°", reading.text).groups()
        for number, measured in zip(shown, [bottom_bend, limit]):
            assert abs(float(number) - measured) < 0.05 + 1e-9, reading.text
        for part in label, reading, fill:
            assert is_red(style[part]["fill"]) == (name == lifter.limit), "the wrong gauge is red"
        for frame, (_, bend, _) in enumerate(frames):
            share = animated(fill, "width", frame) / float(track.get("width"))
            used = 0 if bend < -1e-9 else bend / limit if limit else 1
            assert abs(share - used) < 1e-4, "a bend gauge is astray"


def check_lever_readings(lifter, panel, stage, bottom_frame, style):
    _, knee, hip, _, _ = points = joints(stage, bottom_frame)
    loads = weights(lifter, points)
    for name, arm in [("hip", center(loads.above_hip) - hip),
                      ("knee", knee - center(loads.above_knee))]:
        _, reading, _, fill = gauge_for(panel, f"{name} leverage")
        [shown] = re.fullmatch(r"(\S+) cm, \S+ N·m", reading.text).groups()
        assert int(shown) == round(arm.real), reading.text
        [line] = with_class(stage, name + "-arm")
        assert style[fill]["fill"] == style[line]["stroke"], "a gauge hasn't its lever's color"


def check_lever_gauges(team, root, stages, frame_count, bottom_frame):
    played = [[torques(lifter, joints(stage, frame)) for frame in range(frame_count)]
              for lifter, stage in zip(team, stages)]
    peak = max(abs(torque) for frames in played for both in frames for torque in both)
    for which, name in enumerate(["hip", "knee"]):
        gauges = root.findall(f".//*[@class='gauge {name}']")
        assert len(gauges) == len(team)
        for gauge, frames in zip(gauges, played):
            _, reading, track, fill = gauge
            [shown_nm] = re.fullmatch(r"\S+ cm, (\S+) N·m", reading.text).groups()
            assert abs(int(shown_nm) - frames[bottom_frame][which]) < 0.6
            for frame, both in enumerate(frames):
                share = animated(fill, "width", frame) / float(track.get("width"))
                assert abs(share - abs(both[which]) / peak) < 0.002, "a gauge is off the scale"
