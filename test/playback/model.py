"""A plain model of a lifter's foot and weight. It shares nothing with the program that it checks."""
import math
from collections import namedtuple

Weights = namedtuple("Weights", "above_hip above_knee whole")


def tilt(lifter):
    return round(math.degrees(math.asin(lifter.heel_mm / 10 / lifter.foot_cm)), 2)


def sole(lifter):
    """Returns the heel's end of the sole and the toe's."""
    span = lifter.foot_cm * 1j ** (-tilt(lifter) / 90)
    toe = complex(span.real / 2, 0)
    return toe - span, toe


def weights(lifter, points):
    """Returns (kg, position) for each part above the hip, above the knee, and in all."""
    def part(share, low, high, along):
        return share * lifter.body_kg, low + (high - low) * along

    ankle, knee, hip, shoulder, bar = points
    head, arms, trunk = (part(share, hip, shoulder, along)
                         for share, along in [(.081, 1.3), (.1, .8), (.497, .5)])
    thighs, shins = part(.2, knee, hip, .567), part(.093, ankle, knee, .567)
    feet = part(.029, *sole(lifter), .5)
    above_hip = [(lifter.bar_kg, bar), head, arms, trunk]
    return Weights(above_hip, above_hip + [thighs], above_hip + [thighs, shins, feet])


def center(loads):
    return sum(kg * at for kg, at in loads) / sum(kg for kg, _ in loads)


def torques(lifter, points):
    """Returns the torques at the hip and the knee, in newton meters."""
    loads = weights(lifter, points)
    return (sum(kg * 9.80665 * (at - points.hip).real / 100 for kg, at in loads.above_hip),
            sum(kg * 9.80665 * (points.knee - at).real / 100 for kg, at in loads.above_knee))
