# Helps the scripts that have Chromium set a page's type, since only a browser knows where letters go.
import html
import json
import os
import re
import shutil
import subprocess
import sys

RULES = [
    "lean if touching; step closer; lift the hottest",
    "step aside if leaned on and heat above 43; lean if touching; step closer; lift the hottest",
    "hold",
]

HEBREW = "אבגדהוזחטיכלמנסעפצקרשת"
ARABIC = "ابتجحدرسشصضطعفقكلمنهوي"

# The page may put this invisible mark on either side of a break in a right-to-left name.
DIRECTION_MARK = "\u200f"

# Gives each line's words, its width, and where each of its characters starts and ends.
MEASURE = """
document.querySelector("pre").textContent = JSON.stringify(
  [...document.querySelectorAll("text")].map(text => {
    const boxes = text.textContent.split("").map((_, at) => text.getExtentOfChar(at));
    const spans = boxes.map(box => [box.x, box.x + box.width]);
    return {words: text.textContent, spans, width: text.getComputedTextLength()};
  })
);
"""


def skip_without_chromium():
    if not shutil.which("chromium"):
        with open(os.environ["SKIP_FILE"], "w") as reason:
            print("Chromium isn't installed", file=reason)
        sys.exit()


def word_in(rng, alphabet, longest):
    return "".join(rng.choices(alphabet, k=rng.randint(2, longest)))


def page_of(names):
    with open("form.txt", "w", encoding="utf-8") as form:
        for index, name in enumerate(names):
            print(f"{name}: {RULES[min(index, len(RULES) - 1)]}", file=form)
    subprocess.run([os.environ["PROGRAM"], "--no-roster", "form.txt"], check=True, capture_output=True)
    with open("sports-page.svg", encoding="utf-8") as page:
        return page.read()


# Measures some <text> elements in the page's fonts, which the opening tag of any page names.
def measure(lines):
    opening = re.match("<svg.*?>", page_of(["Ann", "Bob"]))[0]
    source = f"<meta charset=utf-8>{opening}{''.join(lines)}</svg>"
    with open("lines.html", "w", encoding="utf-8") as file:
        file.write(f"{source}<pre></pre><script>{MEASURE}</script>")
    command = ["chromium", "--headless", "--no-sandbox", "--user-data-dir=profile", "--dump-dom"]
    done = subprocess.run(command + ["lines.html"], check=True, capture_output=True, timeout=100)
    return json.loads(html.unescape(re.search("<pre>(.*?)</pre>", done.stdout.decode())[1]))
