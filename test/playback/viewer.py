"""A small SVG viewer, which works out each element's style, and where it is at any time."""
import math
import re
from collections import defaultdict
from functools import cache, lru_cache

SVG = "{http://www.w3.org/2000/svg}"


def with_class(parent, name):
    return [element for element in parent.iter() if name in element.get("class", "").split()]


def styles(root):
    """Returns each element's style, with what it inherits. Selectors may have tags and classes."""
    rules = [(selector.split(), dict(pair.strip().split(": ") for pair in block.split(";")))
             for selectors, block in re.findall(r"(.+)\{(.+)\}", root.find(SVG + "style").text)
             for selector in selectors.split(",")]
    rules.sort(key=lambda rule: (sum(part.count(".") for part in rule[0]),
                                 sum(part[0] != "." for part in rule[0])))

    def matches(element, part):
        tag, *names = part.split(".")
        has_classes = set(names) <= set(element.get("class", "").split())
        return has_classes and (not tag or element.tag == SVG + tag)

    def cascade(element, ancestors, inherited):
        style = dict(inherited)
        for (*outer, last), settings in rules:
            if matches(element, last) and all(
                    any(matches(ancestor, part) for ancestor in ancestors) for part in outer):
                style.update(settings)
        yield element, {key: style["color"] if value == "currentColor" else value
                        for key, value in style.items()}
        for child in element:
            yield from cascade(child, ancestors + [element], style)

    return dict(cascade(root, [], {}))


def is_red(color):
    red, green, blue = bytes.fromhex(color.removeprefix("#"))
    return red > 3 * max(green, blue)


@cache
def values_of(animation):
    return animation.get("values").split(";")


def blended(animation, time):
    """Returns an animation's numbers at a time in frames, which needn't be whole."""
    values = values_of(animation)
    before, after = (map(float, values[at].split()) for at in (math.floor(time), math.ceil(time)))
    return [a + (b - a) * (time % 1) for a, b in zip(before, after)]


def animated(element, attribute, time):
    return blended(element.find(f"{SVG}animate[@attributeName='{attribute}']"), time)[0]


def place(element, time, origin=0j, unit=1 + 0j):
    """Yields each element with its origin and x axis, as complex numbers in centimeters."""
    kind, _, numbers = element.get("transform", "").rstrip(")").partition("(")
    numbers = [float(number) for number in numbers.split()]
    motion = element.find(SVG + "animateTransform")
    if motion is not None:
        kind, numbers = motion.get("type"), blended(motion, time)
    if kind == "translate":
        origin += unit * complex(*numbers)
    elif kind == "rotate":
        unit *= 1j ** (numbers[0] / 90)
    elif kind == "scale":
        unit *= numbers[0]
    yield element, origin, unit
    for child in element:
        yield from place(child, time, origin, unit)


@lru_cache(maxsize=1024)  # That's enough for all the frames and half frames of one lifter.
def by_class(stage, time):
    found = defaultdict(list)
    for child in stage:
        for placed in place(child, time):
            for name in placed[0].get("class", "").split():
                found[name].append(placed)
    return found


def drawn(stage, time, name):
    return by_class(stage, time)[name]


def corners(shape):
    numbers = [float(number) for number in shape.get("points").split()]
    return [complex(x, y) for x, y in zip(numbers[::2], numbers[1::2])]
