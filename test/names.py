#!/usr/bin/env python3
"""Measures each panel's name in Chromium, as the program can only estimate how wide it's drawn."""
import html
import json
import os
import re
import shutil
import string
import subprocess
import sys

SHORT = [
    "Ana", "Alexandra Richardson", "ALEXANDRA RICHARDSON-S", "W" * 17, "é" * 22,
    "Nguyễn Thị Hồng Phượng", "Łukasz Großmüller-Søby", "Александра Ричардсон",
    "Κωνσταντίνος Παπαδάκης", "אלכסנדרה ריצרדסון", "محمد عبد الرحمن", "山田太郎の五月の記録表", "Jo 💪💪💪",
]

# Forty of one character show whether that one was taken for narrower than it is.
CHARACTERS = (string.ascii_letters + string.digits + string.punctuation
              + "ÆœßøłÉťƠǄЖШЩЮЉжмщыюΜΩΎωψשםسصفطԽ—…‱⟺💪𝕸山ᙶꙬﬗᚅ")
LONG = [character * 40 for character in CHARACTERS] + [
    "Alexandra Richardson (June)", "W" * 18, "W" * 22, "W" * 41, "W" * 500, "W " * 19 + "W",
    "س " * 19 + "س", "e\u0301" * 40, "👨‍👩‍👧" * 40, "🇸🇪" * 40, "i" * 100 + "W" * 19,
]

MEASURE = """<pre></pre><script>
document.querySelector("pre").textContent = JSON.stringify(
  [...document.querySelectorAll(".lifter")].map(panel => {
    const name = panel.querySelector(".name");
    const [box, card] = [name.getBBox(), panel.querySelector(".card").getBBox()];
    const margin = Math.min(box.x - card.x, card.x + card.width - box.x - box.width);
    const size = parseFloat(getComputedStyle(name).fontSize);

    // This stands in for a viewer whose font is far wider. The points are just on and off the card.
    name.replaceChildren("W".repeat(40));
    name.style.fontSize = "24px";
    name.scrollIntoView({ inline: "center" });
    const [edge, line] = [panel.querySelector(".card"), name].map(part => part.getBoundingClientRect());
    const is_drawn = x => document.elementsFromPoint(x, line.y + line.height / 2).includes(name);
    const reach = [edge.left - 2, edge.left + 2, edge.right - 2, edge.right + 2].map(is_drawn);
    return [size, margin, reach];
  }));
</script>"""


def measure(browser, names):
    """Returns each name's type size, its margin on the card, and where a wider one would be drawn."""
    with open("team.csv", "w", encoding="utf-8") as file:
        file.write("name,shin_cm,thigh_cm,torso_cm,foot_cm,body_kg,bar_kg,ankle_deg,knee_deg,hip_deg\n")
        file.writelines('"' + name.replace('"', '""') + '",42,38,54,25,70,80,5,1,135\n' for name in names)
    subprocess.run([os.environ["PROGRAM"], "team.csv"], check=True, stdout=subprocess.DEVNULL)

    with open("squat.svg", encoding="utf-8") as picture, open("page.html", "w", encoding="utf-8") as page:
        still = re.sub(r"<animate[^>]*>", "", picture.read())
        page.write(f"<!doctype html><meta charset='utf-8'>{still}{MEASURE}")

    # Chromium's sandbox won't start in a container, and the page is our own.
    shown = subprocess.check_output(
        [browser, "--headless", "--no-sandbox", "--user-data-dir=profile", "--dump-dom", "page.html"],
        stderr=subprocess.DEVNULL, encoding="utf-8", timeout=120)
    return json.loads(html.unescape(re.search(r"<pre>(.*)</pre>", shown)[1]))


def main():
    browser = shutil.which("chromium")
    if not browser:
        with open(os.environ["SKIP_FILE"], "w") as file:
            file.write("it needs chromium")
        return

    faults = []
    for name, (size, margin, reach) in zip(SHORT + LONG, measure(browser, SHORT + LONG), strict=True):
        if margin < 0:
            faults.append(f"{name} runs {-margin:.0f} pixels past its card")
        if reach != [False, True, True, False]:
            faults.append(f"in a wider font, {name} wouldn't end at its card's edges")
        if size > 24 or (name in SHORT and size != 24) or (name.isascii() and size < 10):
            faults.append(f"{name} is set in {size} pixels")
    if faults:
        sys.exit("\n".join(faults))


main()
