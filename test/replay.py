#!/usr/bin/env python3
"""Plays the saved SVG as a viewer would, and measures what's drawn, at frames and between them."""
import os
import subprocess
import xml.etree.ElementTree as xml
from collections import namedtuple

from playback.body_checks import (
    FRAMES_PER_SECOND, check_carry, check_footing, check_pose, check_staging, check_tempo)
from playback.figure import bends, bottom_frames
from playback.goal_checks import check_goal
from playback.mark_checks import (
    check_bend_gauges, check_lever_gauges, check_lever_readings, check_levers, check_marks,
    check_rings)
from playback.page_checks import (
    check_heading_fits, check_legend, check_page, check_row, check_still, check_words)
from playback.viewer import styles, with_class

COLUMNS = ("name shin_cm thigh_cm torso_cm foot_cm body_kg bar_kg ankle_deg knee_deg hip_deg "
           "heel_mm bar_position down_s").split()

# A row of the file, and what should stop that lifter.
Lifter = namedtuple("Lifter", [*COLUMNS, "limit"], defaults=[0, "high", 2, None])
STUCK = Lifter("Can't go down", 40, 44, 50, 24, 80, 100, 0, 0, 135, limit="knee")
TEAM = [
    Lifter("Short thighs", 42, 38, 54, 25, 70, 80, 36, 145, 135, limit="hip"),
    Lifter("Long thighs", 40, 48, 46, 25, 70, 80, 36, 145, 135, limit="ankle"),
    Lifter("Stiff knees", 44, 45, 52, 28, 95, 180, 45, 95, 130, limit="knee"),
    Lifter("Flat back", 40, 50, 42, 24, 60, 20, 12, 150, 170, limit="ankle"),
    Lifter("Child & <stick>", 28, 29, 36, 19, 25, 0, 50, 165, 160, limit="hip"),
    Lifter("Very free joints", 30, 55, 50, 24, 80, 100, 60, 180, 180, limit="floor"),
    Lifter("Fused ankles", 40, 20.5, 50, 24, 80, 102.5, 0, 89.72, 180, limit="knee"),
    Lifter("Three-way tie", 40, 44, 50, 24, 80, 100, 35.35, 100, 100, limit="knee"),
    STUCK,
    Lifter("Low bar", 40, 48, 46, 25, 70, 80, 36, 145, 135, 0, "low", limit="ankle"),
    Lifter("Front bar", 40, 48, 46, 25, 70, 80, 36, 145, 135, 0, "front", limit="ankle"),
    Lifter("Shoes", 40, 48, 46, 25, 70, 80, 36, 145, 135, 20, limit="ankle"),
    Lifter("Shoes and front bar", 44, 40, 52, 26, 75, 100, 48, 150, 140, 25, "front", limit="hip"),
    Lifter("Ankle bent back", 41, 43, 50, 26, 66, 20, 30, 20, 120, 50, limit="knee"),
    Lifter("Fused on a wedge", 40, 44, 50, 24, 80, 100, 0, 145, 135, 45, "low", limit="ankle"),
    Lifter("Floor on a wedge", 30, 55, 50, 24, 80, 100, 60, 180, 180, 50, "front", limit="floor"),
]

# The same lifters again, with every tempo among them.
PACED = [lifter._replace(down_s=down_s) for lifter, down_s in zip(
    TEAM, [5, 1, 10, 3, 7, 1, 2, 9, 4, 6, 1, 8, 10, 2, 1, 10], strict=True)]


def save_team(team):
    with open("team.csv", "w") as file:
        rows = [[getattr(lifter, column) for column in COLUMNS] for lifter in team]
        file.writelines(",".join(map(str, row)) + "\n" for row in [COLUMNS, *rows])


def play(*options):
    """Returns the picture, and the lines of each lifter's report."""
    report = subprocess.check_output([os.environ["PROGRAM"], "team.csv", *options], encoding="utf-8")
    return xml.parse("squat.svg").getroot(), [part.splitlines() for part in report.split("\n\n")]


def check_widest_heading():
    save_team([Lifter("Widest", 40, 48, 46, 25, 999.99, 999.99, 36, 145, 135, 50, "front", 10)])
    root, _ = play()
    check_heading_fits(root, "front bar, 50 mm heel, 10 s down")


def check_team(team, loop_s):
    """Checks one picture of them all. Returns their reports, without a goal and with each."""
    save_team(team)
    root, report = play()

    # Everything runs on one clock, and is drawn to one scale.
    [(duration, repeats, frame_count)] = {
        (node.get("dur"), node.get("repeatCount"), node.get("values").count(";") + 1)
        for node in root.iter() if node.get("values")}
    assert (duration, repeats) == (f"{loop_s}s", "indefinite")
    assert frame_count == FRAMES_PER_SECOND * loop_s + 1
    stages = root.findall(".//*[@class='stage']")
    assert len(stages) == len(team) and len({stage.get("transform") for stage in stages}) == 1

    panels = with_class(root, "lifter")
    check_row(root, panels)

    style = styles(root)
    bottom = bottom_frames(stages[0], frame_count)
    for lifter, panel in zip(team, panels, strict=True):
        print(lifter.name)
        [stage] = with_class(panel, "stage")
        check_words(lifter, panel, stage, bottom[0])
        check_staging(panel, stage, frame_count)
        check_footing(lifter, stage)
        expected = list(range(frame_count)) if lifter.name == STUCK.name else bottom
        assert bottom_frames(stage, frame_count) == expected, "the lifters are out of step"
        check_tempo(lifter, stage, frame_count, bottom[0])
        for half_frames in range(2 * frame_count - 1):
            check_pose(lifter, stage, half_frames / 2)
        for frame in range(frame_count):
            check_carry(lifter, stage, frame)
            check_marks(lifter, stage, frame, bottom[0])
            check_levers(lifter, stage, frame)
            check_rings(lifter, stage, frame, style)
        played = [bends(lifter, stage, frame) for frame in range(frame_count)]
        check_bend_gauges(lifter, panel, played, bottom[0], style)
        check_lever_readings(lifter, panel, stage, bottom[0], style)
    check_lever_gauges(team, root, stages, frame_count, bottom[0])
    check_still(root, bottom[0])
    check_legend(root, stages[0], style)
    check_page(root)
    assert not with_class(root, "goal")

    reports = [report]
    for goal in [0, 45]:
        goal_root, goal_report = play("--goal", str(goal))
        check_goal(team, root, report, goal_root, goal_report, goal, frame_count)
        reports.append(goal_report)
    return reports


def main():
    check_widest_heading()
    for usual, paced in zip(check_team(TEAM, loop_s=6), check_team(PACED, loop_s=14), strict=True):
        for lines, paced_lines in zip(usual, paced, strict=True):
            assert lines[0].partition(" is ")[2] == paced_lines[0].partition(" is ")[2]
            assert lines[1:] == paced_lines[1:], "a tempo changed the report"


main()
