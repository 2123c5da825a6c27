"""Measures the figure that's drawn on a stage. Points are complex numbers, in centimeters."""
import math
from collections import namedtuple
from functools import cache

from .model import tilt
from .viewer import drawn

Points = namedtuple("Points", "ankle knee hip shoulder bar")
Angles = namedtuple("Angles", "shin thigh back")


@cache
def joints(stage, time):
    """Returns the ankle, knee, hip, shoulder and bar, after checking that the bones meet."""
    bones = [(origin, origin + unit * 1j * float(line.get("y2")))
             for line, origin, unit in drawn(stage, time, "bone")]
    assert abs(bones[0][1] - bones[1][0]) + abs(bones[1][1] - bones[2][0]) < 1e-9
    [(bar, origin, unit)] = drawn(stage, time, "bar")
    middle = complex(float(bar.get("cx")), float(bar.get("cy")))
    return Points(*(start for start, _ in bones), shoulder=bones[2][1], bar=origin + unit * middle)


def angles(stage, time):
    """Returns how many degrees the shin leans forward, the thigh backward and the back forward."""
    ankle, knee, hip, shoulder, _ = joints(stage, time)
    shin, thigh, back = (math.degrees(math.atan2(bone.real, bone.imag))
                         for bone in [knee - ankle, hip - knee, shoulder - hip])
    return Angles(shin, -thigh, back)


def bends(lifter, stage, time):
    """Returns the name, bend and range of the ankle, the knee and the hip, in degrees."""
    shin, thigh, back = angles(stage, time)
    return [("ankle", shin - tilt(lifter), lifter.ankle_deg), ("knee", shin + thigh, lifter.knee_deg),
            ("hip", thigh + back, lifter.hip_deg)]


def bottom_frames(stage, frame_count):
    hips = [joints(stage, frame).hip.imag for frame in range(frame_count)]
    return [frame for frame, height in enumerate(hips) if height == min(hips)]
