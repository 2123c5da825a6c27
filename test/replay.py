#!/usr/bin/env python3
"""Plays the saved SVG as a viewer would, and measures what's drawn, at frames and between them."""
import math
import os
import re
import subprocess
import xml.etree.ElementTree as xml
from collections import defaultdict, namedtuple
from functools import cache, lru_cache

COLUMNS = ("name shin_cm thigh_cm torso_cm foot_cm body_kg bar_kg ankle_deg knee_deg hip_deg "
           "heel_mm bar_position down_s").split()

# A row of the file, and what should stop that lifter.
Lifter = namedtuple("Lifter", [*COLUMNS, "limit"], defaults=[0, "high", 2, None])
STUCK = Lifter("Can't go down", 40, 44, 50, 24, 80, 100, 0, 0, 135, limit="knee")
TEAM = [
    Lifter("Short thighs", 42, 38, 54, 25, 70, 80, 36, 145, 135, limit="hip"),
    Lifter("Long thighs", 40, 48, 46, 25, 70, 80, 36, 145, 135, limit="ankle"),
    Lifter("Stiff knees", 44, 45, 52, 28, 95, 180, 45, 95, 130, limit="knee"),
    Lifter("Flat back", 40, 50, 42, 24, 60, 20, 12, 150, 170, limit="ankle"),
    Lifter("Child & <stick>", 28, 29, 36, 19, 25, 0, 50, 165, 160, limit="hip"),
    Lifter("Very free joints", 30, 55, 50, 24, 80, 100, 60, 180, 180, limit="floor"),
    Lifter("Fused ankles", 40, 20.5, 50, 24, 80, 102.5, 0, 89.72, 180, limit="knee"),
    Lifter("Three-way tie", 40, 44, 50, 24, 80, 100, 35.35, 100, 100, limit="knee"),
    STUCK,
    Lifter("Low bar", 40, 48, 46, 25, 70, 80, 36, 145, 135, 0, "low", limit="ankle"),
    Lifter("Front bar", 40, 48, 46, 25, 70, 80, 36, 145, 135, 0, "front", limit="ankle"),
    Lifter("Shoes", 40, 48, 46, 25, 70, 80, 36, 145, 135, 20, limit="ankle"),
    Lifter("Shoes and front bar", 44, 40, 52, 26, 75, 100, 48, 150, 140, 25, "front", limit="hip"),
    Lifter("Ankle bent back", 41, 43, 50, 26, 66, 20, 30, 20, 120, 50, limit="knee"),
    Lifter("Fused on a wedge", 40, 44, 50, 24, 80, 100, 0, 145, 135, 45, "low", limit="ankle"),
    Lifter("Floor on a wedge", 30, 55, 50, 24, 80, 100, 60, 180, 180, 50, "front", limit="floor"),
]

# The same lifters again, with every tempo among them.
PACED = [lifter._replace(down_s=down_s) for lifter, down_s in zip(
    TEAM, [5, 1, 10, 3, 7, 1, 2, 9, 4, 6, 1, 8, 10, 2, 1, 10], strict=True)]

FRAMES_PER_SECOND = 25
PAUSE_FRAMES = 38  # at the bottom
RISING_FRAMES = 2 * FRAMES_PER_SECOND
STAGE_HALF_WIDTH = 190  # in pixels
REPORT_LINES = 6  # without a goal: the headline, three joints and two of leverage
SVG = "{http://www.w3.org/2000/svg}"


def with_class(parent, name):
    return [element for element in parent.iter() if name in element.get("class", "").split()]


def styles(root):
    """Returns each element's style, with what it inherits. Selectors may have tags and classes."""
    rules = [(selector.split(), dict(pair.strip().split(": ") for pair in block.split(";")))
             for selectors, block in re.findall(r"(.+)\{(.+)\}", root.find(SVG + "style").text)
             for selector in selectors.split(",")]
    rules.sort(key=lambda rule: (sum(part.count(".") for part in rule[0]),
                                 sum(part[0] != "." for part in rule[0])))

    def matches(element, part):
        tag, *names = part.split(".")
        has_classes = set(names) <= set(element.get("class", "").split())
        return has_classes and (not tag or element.tag == SVG + tag)

    def cascade(element, ancestors, inherited):
        style = dict(inherited)
        for (*outer, last), settings in rules:
            if matches(element, last) and all(
                    any(matches(ancestor, part) for ancestor in ancestors) for part in outer):
                style.update(settings)
        yield element, {key: style["color"] if value == "currentColor" else value
                        for key, value in style.items()}
        for child in element:
            yield from cascade(child, ancestors + [element], style)

    return dict(cascade(root, [], {}))


def is_red(color):
    red, green, blue = bytes.fromhex(color.removeprefix("#"))
    return red > 3 * max(green, blue)


@cache
def values_of(animation):
    return animation.get("values").split(";")


def blended(animation, time):
    """Returns an animation's numbers at a time in frames, which needn't be whole."""
    values = values_of(animation)
    before, after = (map(float, values[at].split()) for at in (math.floor(time), math.ceil(time)))
    return [a + (b - a) * (time % 1) for a, b in zip(before, after)]


def place(element, time, origin=0j, unit=1 + 0j):
    """Yields each element with its origin and x axis, as complex numbers in centimeters."""
    kind, _, numbers = element.get("transform", "").rstrip(")").partition("(")
    numbers = [float(number) for number in numbers.split()]
    motion = element.find(SVG + "animateTransform")
    if motion is not None:
        kind, numbers = motion.get("type"), blended(motion, time)
    if kind == "translate":
        origin += unit * complex(*numbers)
    elif kind == "rotate":
        unit *= 1j ** (numbers[0] / 90)
    elif kind == "scale":
        unit *= numbers[0]
    yield element, origin, unit
    for child in element:
        yield from place(child, time, origin, unit)


@lru_cache(maxsize=1024)  # That's enough for all the frames and half frames of one lifter.
def by_class(stage, time):
    found = defaultdict(list)
    for child in stage:
        for placed in place(child, time):
            for name in placed[0].get("class", "").split():
                found[name].append(placed)
    return found


def drawn(stage, time, name):
    return by_class(stage, time)[name]


@cache
def joints(stage, time):
    """Returns the ankle, knee, hip, shoulder and bar, after checking that the bones meet."""
    bones = [(origin, origin + unit * 1j * float(line.get("y2")))
             for line, origin, unit in drawn(stage, time, "bone")]
    assert abs(bones[0][1] - bones[1][0]) + abs(bones[1][1] - bones[2][0]) < 1e-9
    [(bar, origin, unit)] = drawn(stage, time, "bar")
    middle = complex(float(bar.get("cx")), float(bar.get("cy")))
    return Points(*(start for start, _ in bones), shoulder=bones[2][1], bar=origin + unit * middle)


Points = namedtuple("Points", "ankle knee hip shoulder bar")
Angles = namedtuple("Angles", "shin thigh back")
Weights = namedtuple("Weights", "above_hip above_knee whole")


def tilt(lifter):
    return round(math.degrees(math.asin(lifter.heel_mm / 10 / lifter.foot_cm)), 2)


def sole(lifter):
    """Returns the heel's end of the sole and the toe's."""
    span = lifter.foot_cm * 1j ** (-tilt(lifter) / 90)
    toe = complex(span.real / 2, 0)
    return toe - span, toe


def weights(lifter, points):
    """Returns (kg, position) for all that the hip carries, the knee carries, and the floor carries."""
    def part(share, low, high, along):
        return share * lifter.body_kg, low + (high - low) * along

    ankle, knee, hip, shoulder, bar = points
    head, arms, trunk = (part(share, hip, shoulder, along)
                         for share, along in [(.081, 1.3), (.1, .8), (.497, .5)])
    thighs, shins = part(.2, knee, hip, .567), part(.093, ankle, knee, .567)
    feet = part(.029, *sole(lifter), .5)
    above_hip = [(lifter.bar_kg, bar), head, arms, trunk]
    return Weights(above_hip, above_hip + [thighs], above_hip + [thighs, shins, feet])


def center(loads):
    return sum(kg * at for kg, at in loads) / sum(kg for kg, _ in loads)


def angles(stage, time):
    """Returns how many degrees the shin leans forward, the thigh backward and the back forward."""
    ankle, knee, hip, shoulder, _ = joints(stage, time)
    shin, thigh, back = (math.degrees(math.atan2(bone.real, bone.imag))
                         for bone in [knee - ankle, hip - knee, shoulder - hip])
    return Angles(shin, -thigh, back)


def bends(lifter, stage, time):
    """Returns the name, bend and range of the ankle, the knee and the hip, in degrees."""
    shin, thigh, back = angles(stage, time)
    return [("ankle", shin - tilt(lifter), lifter.ankle_deg), ("knee", shin + thigh, lifter.knee_deg),
            ("hip", thigh + back, lifter.hip_deg)]


def check_pose(lifter, stage, time):
    ankle, knee, hip, shoulder, _ = points = joints(stage, time)
    bones = [knee - ankle, hip - knee, shoulder - hip]
    for bone, length in zip(bones, [lifter.shin_cm, lifter.thigh_cm, lifter.torso_cm]):
        assert abs(abs(bone) - length) < 1e-9, "a bone changed its length"

    [(_, origin, unit)] = drawn(stage, time, "foot")
    [(_, *at_start)] = drawn(stage, 0, "foot")
    assert (origin, unit, ankle) == (*at_start, joints(stage, 0).ankle), "the foot moved"

    for (_, bend, limit), least in zip(bends(lifter, stage, time), [-tilt(lifter), 0, 0]):
        assert least - 1e-9 <= bend <= limit + 1e-9, "a joint is past its limit"

    assert abs(center(weights(lifter, points).whole).real) <= 0.21, "the lifter is off balance"


def check_footing(lifter, stage):
    """Checks that the sole lies on the floor or on its wedge, and that the ankle tips with it."""
    heel, toe = sole(lifter)
    [(_, origin, unit)] = drawn(stage, 0, "foot")
    assert abs(unit - (toe - heel)) < 1e-9 and origin == complex(0, round(heel.imag / 2, 2))
    assert abs(joints(stage, 0).ankle - heel - unit * (.25 + .28j)) < 0.01, "the ankle left the foot"

    wedges = drawn(stage, 0, "wedge")
    assert len(wedges) == (lifter.heel_mm > 0)
    for wedge, origin, unit in wedges:
        assert (origin, unit) == (0, 1)
        for corner, expected in zip(corners(wedge), [toe, heel, heel.real], strict=True):
            assert abs(corner - expected) < 0.01, "the wedge doesn't fit under the sole"
        assert abs(corners(wedge)[1].imag - lifter.heel_mm / 10) < 0.01


def corners(shape):
    numbers = [float(number) for number in shape.get("points").split()]
    return [complex(x, y) for x, y in zip(numbers[::2], numbers[1::2])]


def check_carry(lifter, stage, frame):
    """Checks that the bar is where this lifter carries it, and that the hand is on it."""
    _, _, hip, shoulder, bar = joints(stage, frame)
    up, ahead = shoulder - hip, (shoulder - hip) * -1j
    offset = {"high": -.1 * ahead, "low": -.1 * ahead - .15 * up, "front": .1 * ahead}
    assert abs(bar - shoulder - offset[lifter.bar_position]) < 0.01, "the bar is astray"
    if lifter.bar_position == "front":
        assert angles(stage, frame).back <= 45 + 1e-9, "the bar would roll off"

    for arm, origin, unit in drawn(stage, frame, "arm"):
        hand = complex(*map(float, arm.get("d").rpartition("L")[2].split()))
        assert abs(origin + unit * hand - bar) < 0.1, "the hand is off the bar"


def animated(element, attribute, time):
    return blended(element.find(f"{SVG}animate[@attributeName='{attribute}']"), time)[0]


def check_marks(lifter, stage, frame, bottom_frame):
    points = joints(stage, frame)
    [(_, origin, _)] = drawn(stage, frame, "weight")
    assert abs(origin - center(weights(lifter, points).whole)) < 0.03, "the weight's mark is astray"

    # The trail ends at the bar on the way down, and then stays whole.
    [(trail, _, _)] = drawn(stage, frame, "behind")
    passed = corners(trail)[:min(frame, bottom_frame) + 1]
    assert abs(passed[-1] - joints(stage, len(passed) - 1).bar) < 0.03, "the trail left the bar"
    shown = float(trail.get("stroke-dasharray")) - animated(trail, "stroke-dashoffset", frame)
    assert abs(shown - sum(abs(b - a) for a, b in zip(passed, passed[1:]))) < 0.1


def check_rings(lifter, stage, frame, style):
    """Checks that a joint is ringed just while it's at its limit, and boldly if it's to blame."""
    rings = drawn(stage, frame, "ring")
    for (ring, origin, _), joint, (name, bend, limit) in zip(
            rings, joints(stage, frame)[:3], bends(lifter, stage, frame), strict=True):
        assert origin == joint, "a ring is off its joint"
        is_at_limit = abs(bend - limit) < 1e-9
        assert animated(ring, "opacity", frame) == int(is_at_limit), "the wrong joint is ringed"
        assert is_red(style[ring]["stroke"])
        is_bold = float(style[ring]["stroke-width"]) > 2
        assert is_bold == (name == lifter.limit), "the wrong ring is bold"


def gauge_for(panel, label):
    """Returns the label, reading, track and fill of a gauge."""
    [gauge] = [gauge for gauge in with_class(panel, "gauge") if gauge[0].text == label]
    return gauge


def check_bend_gauges(lifter, panel, played, bottom_frame, style):
    """`played` has the lifter's bends at each frame."""
    for frames in zip(*played):
        name, bottom_bend, limit = frames[bottom_frame]
        label, reading, track, fill = gauge_for(panel, f"{name} bend")
        shown = re.fullmatch(r"(\S+)° of (\S+)°", reading.text).groups()
        for number, measured in zip(shown, [bottom_bend, limit]):
            assert abs(float(number) - measured) < 0.05 + 1e-9, reading.text
        for part in label, reading, fill:
            assert is_red(style[part]["fill"]) == (name == lifter.limit), "the wrong gauge is red"
        for frame, (_, bend, _) in enumerate(frames):
            share = animated(fill, "width", frame) / float(track.get("width"))
            used = 0 if bend < -1e-9 else bend / limit if limit else 1
            assert abs(share - used) < 1e-4, "a bend gauge is astray"


def check_levers(lifter, stage, frame):
    points = joints(stage, frame)
    loads = weights(lifter, points)
    for name, joint, above in [("hip", points.hip, loads.above_hip),
                               ("knee", points.knee, loads.above_knee)]:
        [(line, origin, _)] = drawn(stage, frame, name + "-arm")
        assert abs(origin - joint) < 0.03, "a lever is off its joint"
        assert abs(origin.real + animated(line, "x2", frame) - center(above).real) < 0.03
        [mark] = with_class(stage, name)
        [arrow] = [at for element, at, _ in place(mark, frame) if element.tag == SVG + "path"]
        assert abs(arrow - complex(center(above).real, joint.imag)) < 0.03, "an arrow is astray"


def check_lever_readings(lifter, panel, stage, bottom_frame, style):
    _, knee, hip, _, _ = points = joints(stage, bottom_frame)
    loads = weights(lifter, points)
    for name, arm in [("hip", center(loads.above_hip) - hip),
                      ("knee", knee - center(loads.above_knee))]:
        _, reading, _, fill = gauge_for(panel, f"{name} leverage")
        [shown] = re.fullmatch(r"(\S+) cm, \S+ N·m", reading.text).groups()
        assert int(shown) == round(arm.real), reading.text
        [line] = with_class(stage, name + "-arm")
        assert style[fill]["fill"] == style[line]["stroke"], "a gauge hasn't its lever's color"


def torques(lifter, stage, frame):
    """Returns the torques at the hip and the knee, in newton meters."""
    points = joints(stage, frame)
    loads = weights(lifter, points)
    return (sum(kg * 9.80665 * (at - points.hip).real / 100 for kg, at in loads.above_hip),
            sum(kg * 9.80665 * (points.knee - at).real / 100 for kg, at in loads.above_knee))


def check_lever_gauges(team, root, stages, frame_count, bottom_frame):
    played = [[torques(lifter, stage, frame) for frame in range(frame_count)]
              for lifter, stage in zip(team, stages)]
    peak = max(abs(torque) for frames in played for both in frames for torque in both)
    for which, name in enumerate(["hip", "knee"]):
        gauges = root.findall(f".//*[@class='gauge {name}']")
        assert len(gauges) == len(team)
        for gauge, frames in zip(gauges, played):
            _, reading, track, fill = gauge
            [shown_nm] = re.fullmatch(r"\S+ cm, (\S+) N·m", reading.text).groups()
            assert abs(int(shown_nm) - frames[bottom_frame][which]) < 0.6
            for frame, both in enumerate(frames):
                share = animated(fill, "width", frame) / float(track.get("width"))
                assert abs(share - abs(both[which]) / peak) < 0.002, "a gauge is off the scale"


def check_words(lifter, panel, stage, bottom_frame):
    name, lengths, loads, verdict, stop = (
        "".join(text.itertext()) for text in panel.findall(SVG + "text"))
    assert name == lifter.name
    assert lengths == (f"shin {lifter.shin_cm} · thigh {lifter.thigh_cm} · "
                       f"torso {lifter.torso_cm} · foot {lifter.foot_cm} cm")
    parts = [f"{lifter.bar_position} bar", f"{lifter.heel_mm} mm heel", f"{lifter.down_s} s down"]
    setup = ", ".join(part for part in parts if part not in ["high bar", "0 mm heel", "2 s down"])
    assert loads == f"body {lifter.body_kg} kg · bar {lifter.bar_kg} kg{setup and ' · '}{setup}"
    assert verdict == f"limited by the {lifter.limit}"

    _, thigh, back = angles(stage, bottom_frame)
    below = round(thigh - 90)
    depth = "at" if below == 0 else f"{below}° below" if below > 0 else f"{-below}° above"
    assert stop == f"stops {depth} parallel, back leans {round(back)}°", stop


def check_staging(panel, stage, frame_count):
    """Checks how the centimeters that are measured above become the body that's seen."""
    floor_y, x_scale, y_scale = map(float, re.fullmatch(
        r"translate\(0 (\S+)\) scale\((\S+) (\S+)\)", stage.get("transform")).groups())
    assert x_scale == -y_scale > 0, "a bone would change its length as it turns"
    [floor], [card] = with_class(panel, "floor"), with_class(panel, "card")
    [line_y] = re.fullmatch(r"M\S+ (\S+)H\S+", floor.get("d")).groups()
    assert abs(float(line_y) - floor_y) <= 1, "the heels are off the floor"

    heading_y = float(panel.findall(SVG + "text[@class='note']")[-1].get("y"))
    for frame in range(frame_count):
        flesh = drawn(stage, frame, "flesh")
        for limb, bone in zip(flesh[:3], drawn(stage, frame, "bone"), strict=True):
            assert limb[1:] == bone[1:], "a limb left its bone"
        for shape, origin, unit in (placed for child in stage for placed in place(child, frame)):
            if shape.tag == SVG + "circle":
                middle = complex(float(shape.get("cx", 0)), float(shape.get("cy", 0)))
                at = (origin + unit * middle) * x_scale
                radius = abs(unit) * float(shape.get("r")) * x_scale
                assert abs(at.real) + radius < float(card.get("width")) / 2, "it's off the panel"
                assert floor_y - at.imag - radius > heading_y, "the figure covers the heading"


def check_legend(root, stage, style):
    """Checks that each symbol in the legend is colored like the mark that its words explain."""
    [legend] = with_class(root, "legend")
    symbols = {text.text.split(",")[0]: symbol for symbol, text in zip(legend[::2], legend[1::2])}
    for words, name in [("bar's trail", "behind"), ("center of weight", "weight"),
                        ("joint that limits the depth", "bold"), ("other joint at its limit", "faint"),
                        ("hip's lever arm", "hip-arm"), ("knee's lever arm", "knee-arm")]:
        symbol = symbols[words][0] if len(symbols[words]) else symbols[words]
        mark = with_class(stage, name)[0]
        for setting in "stroke", "stroke-width":
            assert style[symbol][setting] == style[mark][setting], words


def check_row(root, panels):
    """Checks that the panels run from left to right, all on the page, and don't overlap."""
    edges = [0]
    for panel in panels:
        [card] = with_class(panel, "card")
        _, origin, _ = next(place(panel, 0))
        assert origin.imag == 0
        left = origin.real + float(card.get("x"))
        edges += [left, left + float(card.get("width"))]
    edges.append(float(root.get("viewBox").split()[2]))
    assert edges == sorted(edges), "the panels aren't side by side"


def check_still(root, bottom_frame):
    """Checks that a viewer which ignores the animations shows each element as at the bottom."""
    for element in root.iter():
        for animation in element.findall("*[@values]"):
            attribute = animation.get("attributeName")
            value = animation.get("values").split(";")[bottom_frame]
            if attribute == "transform":
                value = f"{animation.get('type')}({value})"
            default = "0" if attribute == "stroke-dashoffset" else None
            assert element.get(attribute, default) == value, f"the still has the wrong {attribute}"


def bottom_frames(stage, frame_count):
    hips = [joints(stage, frame).hip.imag for frame in range(frame_count)]
    return [frame for frame, height in enumerate(hips) if height == min(hips)]


def check_tempo(lifter, stage, frame_count, bottom_frame):
    """Checks that the thigh eases down in the lifter's own seconds, pauses, and is up in two."""
    top, bottom = (angles(stage, frame).thigh for frame in [0, bottom_frame])
    down_frames = FRAMES_PER_SECOND * lifter.down_s
    start, last_frame = bottom_frame - down_frames, frame_count - 1
    assert last_frame == bottom_frame + PAUSE_FRAMES + RISING_FRAMES
    for frame in range(frame_count):
        share = min((frame - start) / down_frames, (last_frame - frame) / RISING_FRAMES, 1)
        if share <= 0:
            assert joints(stage, frame) == joints(stage, 0), "the lifter should be standing"
        else:
            due = top + (bottom - top) * (3 * share ** 2 - 2 * share ** 3)
            assert -1e-9 < due - angles(stage, frame).thigh < 0.01 + 1e-9, "the lifter is off tempo"


def check_goal_line(lifter, stage, goal, frame_count):
    scale = float(re.search(r"scale\((\S+)", stage.get("transform"))[1])
    for frame in range(frame_count):
        [(line, origin, unit)] = drawn(stage, frame, "goal")
        assert float(line.get("stroke-dasharray")) > 0
        assert abs(origin - joints(stage, frame).knee) < 0.03, "the goal's line left the knee"
        span = unit * complex(float(line.get("x2")), float(line.get("y2")))
        assert abs(math.degrees(math.atan2(-span.real, span.imag)) - 90 - goal) < 0.05
        assert abs(span) > min(lifter.shin_cm, lifter.thigh_cm) / 2, "it's too short to see"
        end = origin + span
        assert end.imag > -0.02 and end.real * scale > -STAGE_HALF_WIDTH - 1, "the goal's line left the stage"


def check_outcome(panel, added):
    """Checks that a panel says what the goal added to the report, below the gauges and on its card."""
    [outcome], [card] = with_class(panel, "outcome"), with_class(panel, "card")
    lines = [line.strip() for line in added]
    if lines[0].startswith("at the goal"):
        lines = lines[0].split("; ", 1)
    assert [text.text for text in outcome] == lines

    [gauges] = [group for group in panel if with_class(group, "gauge")]
    [last_gauge] = [at.imag for element, at, _ in place(gauges, 0) if element.text == "knee leverage"]
    rows = [last_gauge, *(float(text.get("y")) for text in outcome)]
    assert all(below - above >= 16 for above, below in zip(rows, rows[1:])), "two lines overlap"
    assert rows[-1] + 8 <= float(card.get("y")) + float(card.get("height")), "it's off the card"


def check_goal(team, plain, plain_report, goal, frame_count):
    """Checks that a goal only adds to the report and to the picture, and returns that report."""
    root, report = play("--goal", str(goal))
    check_page(root)
    [legend] = with_class(root, "legend")
    depth = f"{goal}° below" if goal else "at"
    *_, symbol, words = legend
    assert symbol.get("class") == "goal"
    assert words.text == f"thigh's angle at the goal, {depth} parallel"

    for lifter, panel, plain_panel, lines, plain_lines in zip(
            team, with_class(root, "lifter"), with_class(plain, "lifter"), report, plain_report,
            strict=True):
        assert lines[:REPORT_LINES] == plain_lines, "the goal changed the report"
        check_outcome(panel, lines[REPORT_LINES:])
        [stage], [plain_stage] = with_class(panel, "stage"), with_class(plain_panel, "stage")
        check_goal_line(lifter, stage, goal, frame_count)
        assert ([xml.tostring(part).strip() for part in stage if not with_class(part, "goal")]
                == [xml.tostring(part).strip() for part in plain_stage]), "the goal changed a squat"
        assert stage.attrib == plain_stage.attrib
    return report


def check_page(root):
    """Checks that the legend is below every card, and on the page."""
    [legend] = with_class(root, "legend")
    _, origin, _ = next(place(legend, 0))
    rows = [origin.imag + float(text.get("y", 0)) for text in legend.findall(SVG + "text")]
    for card in with_class(root, "card"):
        assert float(card.get("y")) + float(card.get("height")) + 14 <= min(rows)
    assert max(rows) + 5 <= float(root.get("viewBox").split()[3])


def save_team(team):
    with open("team.csv", "w") as file:
        rows = [[getattr(lifter, column) for column in COLUMNS] for lifter in team]
        file.writelines(",".join(map(str, row)) + "\n" for row in [COLUMNS, *rows])


def play(*options):
    """Returns the picture, and the lines of each lifter's report."""
    report = subprocess.check_output([os.environ["PROGRAM"], "team.csv", *options], encoding="utf-8")
    return xml.parse("squat.svg").getroot(), [part.splitlines() for part in report.split("\n\n")]


def width(text, style):
    """Returns how many pixels wide a piece of the heading is, in Helvetica or Arial."""
    widths = {
        "normal": {" ·.": 278, "r": 333, "ky": 500, "0123456789abdgo": 556},
        "bold": {" ,l": 278, "ft": 333, "r": 389, "0123456789aes": 556, "bdhno": 611, "w": 778,
                 "m": 889},
    }[style.get("font-weight", "normal")]
    per_em = {letter: units / 1000 for letters, units in widths.items() for letter in letters}
    return sum(per_em[letter] for letter in text) * float(style["font-size"].removesuffix("px"))


def check_widest_heading():
    save_team([Lifter("Widest", 40, 48, 46, 25, 999.99, 999.99, 36, 145, 135, 50, "front", 10)])
    root, _ = play()
    style = styles(root)
    line, [setup], [card] = (with_class(root, "note")[1], with_class(root, "setup"),
                             with_class(root, "card"))
    assert setup.text == "front bar, 50 mm heel, 10 s down" and setup in line
    total = width(line.text, style[line]) + width(setup.text, style[setup])
    padding = 6  # on each side, as for a name
    assert total + 2 * padding <= float(card.get("width")), f"the heading is {total} pixels wide"


def check_team(team, loop_s):
    """Checks one picture of them all. Returns their reports, without a goal and with each."""
    save_team(team)
    root, report = play()

    # Everything runs on one clock, and is drawn to one scale.
    [(duration, repeats, frame_count)] = {
        (node.get("dur"), node.get("repeatCount"), node.get("values").count(";") + 1)
        for node in root.iter() if node.get("values")}
    assert (duration, repeats) == (f"{loop_s}s", "indefinite")
    assert frame_count == FRAMES_PER_SECOND * loop_s + 1
    stages = root.findall(".//*[@class='stage']")
    assert len(stages) == len(team) and len({stage.get("transform") for stage in stages}) == 1

    panels = with_class(root, "lifter")
    check_row(root, panels)

    style = styles(root)
    bottom = bottom_frames(stages[0], frame_count)
    for lifter, panel in zip(team, panels, strict=True):
        print(lifter.name)
        [stage] = with_class(panel, "stage")
        check_words(lifter, panel, stage, bottom[0])
        check_staging(panel, stage, frame_count)
        check_footing(lifter, stage)
        expected = list(range(frame_count)) if lifter.name == STUCK.name else bottom
        assert bottom_frames(stage, frame_count) == expected, "the lifters are out of step"
        check_tempo(lifter, stage, frame_count, bottom[0])
        for half_frames in range(2 * frame_count - 1):
            check_pose(lifter, stage, half_frames / 2)
        for frame in range(frame_count):
            check_carry(lifter, stage, frame)
            check_marks(lifter, stage, frame, bottom[0])
            check_levers(lifter, stage, frame)
            check_rings(lifter, stage, frame, style)
        played = [bends(lifter, stage, frame) for frame in range(frame_count)]
        check_bend_gauges(lifter, panel, played, bottom[0], style)
        check_lever_readings(lifter, panel, stage, bottom[0], style)
    check_lever_gauges(team, root, stages, frame_count, bottom[0])
    check_still(root, bottom[0])
    check_legend(root, stages[0], style)
    check_page(root)
    assert not with_class(root, "goal")
    return [report] + [check_goal(team, root, report, goal, frame_count) for goal in [0, 45]]


def main():
    check_widest_heading()
    for usual, paced in zip(check_team(TEAM, loop_s=6), check_team(PACED, loop_s=14), strict=True):
        for lines, paced_lines in zip(usual, paced, strict=True):
            assert lines[0].partition(" is ")[2] == paced_lines[0].partition(" is ")[2]
            assert lines[1:] == paced_lines[1:], "a tempo changed the report"


main()
