#!/usr/bin/env python3
"""Reads the page from left to right, as it's drawn beside Arabic and Hebrew.

The page's text is in the right order whatever is drawn, and a page test can't measure a letter.
"""
import json
import tempfile

from chromium import open_then_kill, serve_or_skip

# `read` gives each run of text under a match, as it's written and as it's drawn, with no spaces. An
# Arabic or Hebrew word counts as one letter, since its own letters should run from right to left.
READER = r"""
  function letters(root) {
    const runs = new Map();
    const walker = document.createTreeWalker(root, NodeFilter.SHOW_TEXT);
    for (let node; (node = walker.nextNode()); ) {
      let block = node.parentElement;
      while (getComputedStyle(block).display == "inline") block = block.parentElement;
      for (const match of node.data.matchAll(/[\p{sc=Arab}\p{sc=Hebr}]+|[^\s\p{Cf}]/gu)) {
        const range = new Range();
        range.setStart(node, match.index);
        range.setEnd(node, match.index + match[0].length);
        const { x, y, width, height } = range.getBoundingClientRect();
        if (width == 0) continue;

        const run = runs.get(block) ?? runs.set(block, []).get(block);
        const last = run.at(-1) ?? { line: 0, bottom: Infinity };
        const line = last.line + (y + height / 2 > last.bottom);
        run.push({ text: match[0], line, x: x + width / 2, bottom: y + height });
      }
    }
    return [...runs.values()];
  }

  window.read = selector => [...document.querySelectorAll(selector)].flatMap(letters).map(run =>
    [run, run.toSorted((a, b) => a.line - b.line || a.x - b.x)]
      .map(order => order.map(letter => letter.text).join("")));
"""


def study(title, topics, sorts):
    """Each sort is a name and its columns, as a dictionary. Other cards are set aside."""
    def piles(columns):
        placed = sum(columns.values(), [])
        aside = {"cards": [card for card in range(len(topics)) if card not in placed]}
        named = [{"name": name, "cards": cards} for name, cards in columns.items()]
        return {"card_count": len(topics), "all": [aside, *named]}

    return {
        "brief": {"title": title, "topics": topics},
        "sorts": [{"participant": name, "piles": piles(columns)} for name, columns in sorts],
    }


def find(selector):
    return f"document.querySelector({json.dumps(selector)})"


def press(tab, selector):
    tab.wait_for(find(selector))
    tab.evaluate(f"{find(selector)}.click()")


def hover(tab, selector):
    tab.wait_for(find(selector))
    box = tab.evaluate(f"{find(selector)}.getBoundingClientRect().toJSON()")
    tab.call("Input.dispatchMouseEvent", type="mouseMoved", x=box["x"] + 5, y=box["y"] + 5)


def open_study(tab, opened):
    tab.call("Emulation.setDeviceMetricsOverride",
             width=1400, height=1200, deviceScaleFactor=1, mobile=False)
    tab.wait_for(find("input[type=file]"))
    tab.evaluate(f"""{{
        const chosen = new DataTransfer(), input = {find("input[type=file]")};
        chosen.items.add(new File([{json.dumps(json.dumps(opened))}], "study.json"));
        input.files = chosen.files;
        input.dispatchEvent(new Event("change", {{ bubbles: true }}));
    }}""")
    tab.wait_for(f"{find('h1')}.textContent == {json.dumps(opened['brief']['title'])}")


def read(tab, selector):
    tab.wait_for(f"read({json.dumps(selector)}).length")
    return tab.evaluate(f"read({json.dumps(selector)})")


def expect_drawn(tab, selector, *lines):
    drawn = [run for _, run in read(tab, selector)]
    assert drawn == [line.replace(" ", "") for line in lines], f"{selector} is drawn as {drawn}"


def an_arabic_name(tab):
    name = "علي"
    topics = ["Apples", "Beans", "Cod", "Duck", "Nails", "Saws", "Stamps"]
    columns = {"Food": [0, 1, 2, 3], "Tools": [4, 5], "Post": [6]}
    open_study(tab, study("Market", topics, [("Bo", columns), (name, columns)]))
    tab.click("People")
    expect_drawn(tab, "article h3", "Bo · 100% match", f"{name} · 100% match")
    tab.click("Menus")
    expect_drawn(tab, ".fit > :first-child", "Bo 7 of 7 pairs", f"{name} 7 of 7 pairs")


def arabic_topics(tab):
    apples, beans, _ = topics = "تفاح فول سمك".split()
    most, other = {"A": [0, 1], "B": [2]}, {"A": [0], "B": [1, 2]}
    open_study(tab, study("Market", topics, [("P1", most), ("P2", most), ("P3", other)]))
    press(tab, "summary")
    expect_drawn(tab, "details li:first-child",
                 f"{apples} + {beans} · 67%: together 2 times out of 3")
    tab.click("Pairs")
    hover(tab, ".square")
    expect_drawn(tab, "[role=tooltip]", f"{apples} + {beans}: 2 of 3")


def main():
    url = serve_or_skip()
    for check in [an_arabic_name, arabic_topics]:
        with tempfile.TemporaryDirectory(ignore_cleanup_errors=True) as profile:
            with open_then_kill(profile, url, READER) as tab:
                check(tab)


if __name__ == "__main__":
    main()
