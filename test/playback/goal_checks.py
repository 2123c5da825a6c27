"""Checks what a goal adds to the report and to the picture."""
import math
import re
import xml.etree.ElementTree as xml

from .figure import joints
from .page_checks import check_page
from .viewer import drawn, place, with_class

STAGE_HALF_WIDTH = 190  # in pixels
REPORT_LINES = 6  # without a goal: the headline, three joints and two of leverage


def check_goal_line(lifter, stage, goal, frame_count):
    scale = float(re.search(r"scale\((\S+)", stage.get("transform"))[1])
    for frame in range(frame_count):
        [(line, origin, unit)] = drawn(stage, frame, "goal")
        assert float(line.get("stroke-dasharray")) > 0
        assert abs(origin - joints(stage, frame).knee) < 0.03, "the goal's line left the knee"
        span = unit * complex(float(line.get("x2")), float(line.get("y2")))
        assert abs(math.degrees(math.atan2(-span.real, span.imag)) - 90 - goal) < 0.05
        assert abs(span) > min(lifter.shin_cm, lifter.thigh_cm) / 2, "it's too short to see"
        end = origin + span
        assert end.imag > -0.02, "the goal's line goes through the floor"
        assert end.real * scale > -STAGE_HALF_WIDTH - 1, "the goal's line left the stage"


def check_outcome(panel, added):
    """Checks that a panel says what the goal added to the report, below the gauges and on its card."""
    [outcome], [card] = with_class(panel, "outcome"), with_class(panel, "card")
    lines = [line.strip() for line in added]
    if lines[0].startswith("at the goal"):
        lines = lines[0].split("; ", 1)
    assert [text.text for text in outcome] == lines

    [gauges] = [group for group in panel if with_class(group, "gauge")]
    [last_gauge] = [at.imag for element, at, _ in place(gauges, 0) if element.text == "knee leverage"]
    rows = [last_gauge, *(float(text.get("y")) for text in outcome)]
    assert all(below - above >= 16 for above, below in zip(rows, rows[1:])), "two lines overlap"
    assert rows[-1] + 8 <= float(card.get("y")) + float(card.get("height")), "it's off the card"


def check_goal(team, plain, plain_report, root, report, goal, frame_count):
    """Checks that a goal only adds to the report and to the picture. `plain` is without it."""
    check_page(root)
    [legend] = with_class(root, "legend")
    depth = f"{goal}° below" if goal else "at"
    *_, symbol, words = legend
    assert symbol.get("class") == "goal"
    assert words.text == f"thigh's angle at the goal, {depth} parallel"

    for lifter, panel, plain_panel, lines, plain_lines in zip(
            team, with_class(root, "lifter"), with_class(plain, "lifter"), report, plain_report,
            strict=True):
        assert lines[:REPORT_LINES] == plain_lines, "the goal changed the report"
        check_outcome(panel, lines[REPORT_LINES:])
        [stage], [plain_stage] = with_class(panel, "stage"), with_class(plain_panel, "stage")
        check_goal_line(lifter, stage, goal, frame_count)
        assert ([xml.tostring(part).strip() for part in stage if not with_class(part, "goal")]
                == [xml.tostring(part).strip() for part in plain_stage]), "the goal changed a squat"
        assert stage.attrib == plain_stage.attrib
