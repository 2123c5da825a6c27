"""Checks the words, the layout, the legend, and what a viewer that can't animate shows."""
from .figure import angles
from .viewer import SVG, place, styles, with_class


def check_words(lifter, panel, stage, bottom_frame):
    name, lengths, loads, verdict, stop = (
        "".join(text.itertext()) for text in panel.findall(SVG + "text"))
    assert name == lifter.name
    assert lengths == (f"shin {lifter.shin_cm} · thigh {lifter.thigh_cm} · "
                       f"torso {lifter.torso_cm} · foot {lifter.foot_cm} cm")
    parts = [f"{lifter.bar_position} bar", f"{lifter.heel_mm} mm heel", f"{lifter.down_s} s down"]
    setup = ", ".join(part for part in parts if part not in ["high bar", "0 mm heel", "2 s down"])
    assert loads == f"body {lifter.body_kg} kg · bar {lifter.bar_kg} kg{setup and ' · '}{setup}"
    assert verdict == f"limited by the {lifter.limit}"

    _, thigh, back = angles(stage, bottom_frame)
    below = round(thigh - 90)
    depth = "at" if below == 0 else f"{below}° below" if below > 0 else f"{-below}° above"
    assert stop == f"stops {depth} parallel, back leans {round(back)}°", stop


def width(text, style):
    """Returns how many pixels wide a piece of the heading is, in Helvetica or Arial."""
    widths = {
        "normal": {" ·.": 278, "r": 333, "ky": 500, "0123456789abdgo": 556},
        "bold": {" ,l": 278, "ft": 333, "r": 389, "0123456789aes": 556, "bdhno": 611, "w": 778,
                 "m": 889},
    }[style.get("font-weight", "normal")]
    per_em = {letter: units / 1000 for letters, units in widths.items() for letter in letters}
    return sum(per_em[letter] for letter in text) * float(style["font-size"].removesuffix("px"))


def check_heading_fits(root, setup_text):
    style = styles(root)
    line, [setup], [card] = (with_class(root, "note")[1], with_class(root, "setup"),
                             with_class(root, "card"))
    assert setup.text == setup_text and setup in line
    total = width(line.text, style[line]) + width(setup.text, style[setup])
    padding = 6  # on each side, as for a name
    assert total + 2 * padding <= float(card.get("width")), f"the heading is {total} pixels wide"


def check_legend(root, stage, style):
    """Checks that each symbol in the legend is colored like the mark that its words explain."""
    [legend] = with_class(root, "legend")
    symbols = {text.text.split(",")[0]: symbol for symbol, text in zip(legend[::2], legend[1::2])}
    for words, name in [("bar's trail", "behind"), ("center of weight", "weight"),
                        ("joint that limits the depth", "bold"), ("other joint at its limit", "faint"),
                        ("hip's lever arm", "hip-arm"), ("knee's lever arm", "knee-arm")]:
        symbol = symbols[words][0] if len(symbols[words]) else symbols[words]
        mark = with_class(stage, name)[0]
        for setting in "stroke", "stroke-width":
            assert style[symbol][setting] == style[mark][setting], words


def check_row(root, panels):
    """Checks that the panels run from left to right, all on the page, and don't overlap."""
    edges = [0]
    for panel in panels:
        [card] = with_class(panel, "card")
        _, origin, _ = next(place(panel, 0))
        assert origin.imag == 0
        left = origin.real + float(card.get("x"))
        edges += [left, left + float(card.get("width"))]
    edges.append(float(root.get("viewBox").split()[2]))
    assert edges == sorted(edges), "the panels aren't side by side"


def check_page(root):
    """Checks that the legend is below every card, and on the page."""
    [legend] = with_class(root, "legend")
    _, origin, _ = next(place(legend, 0))
    rows = [origin.imag + float(text.get("y", 0)) for text in legend.findall(SVG + "text")]
    for card in with_class(root, "card"):
        assert float(card.get("y")) + float(card.get("height")) + 14 <= min(rows)
    assert max(rows) + 5 <= float(root.get("viewBox").split()[3])


def check_still(root, bottom_frame):
    """Checks that a viewer which ignores the animations shows each element as at the bottom."""
    for element in root.iter():
        for animation in element.findall("*[@values]"):
            attribute = animation.get("attributeName")
            value = animation.get("values").split(";")[bottom_frame]
            if attribute == "transform":
                value = f"{animation.get('type')}({value})"
            default = "0" if attribute == "stroke-dashoffset" else None
            assert element.get(attribute, default) == value, f"the still has the wrong {attribute}"
