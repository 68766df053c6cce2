#!/usr/bin/env python3
"""Reads the page from left to right, as it's drawn beside Arabic and Hebrew.

The page's text is in the right order whatever is drawn, and a page test can't measure a letter.
"""
import json
import tempfile

from chromium import Tab, hand_over, open_then_kill, serve_or_skip, start_turn

# `read` gives each run of text under a match, as it's written and as it's drawn, with no spaces. An
# Arabic or Hebrew word counts as one letter, since its own letters should run from right to left.
READER = r"""
  function letters(root) {
    const runs = new Map();
    const walker = document.createTreeWalker(root, NodeFilter.SHOW_TEXT);
    for (let node; (node = walker.nextNode()); ) {
      let block = node.parentElement;
      while (getComputedStyle(block).display == "inline") block = block.parentElement;
      for (const match of node.data.matchAll(/[\p{sc=Arab}\p{sc=Hebr}]+|[^\s\p{Cf}]/gu)) {
        const range = new Range();
        range.setStart(node, match.index);
        range.setEnd(node, match.index + match[0].length);
        const { x, y, width, height } = range.getBoundingClientRect();
        if (width == 0) continue;

        const run = runs.get(block) ?? runs.set(block, []).get(block);
        const last = run.at(-1) ?? { line: 0, bottom: Infinity };
        const line = last.line + (y + height / 2 > last.bottom);
        run.push({ text: match[0], line, x: x + width / 2, bottom: y + height });
      }
    }
    return [...runs.values()];
  }

  window.read = selector => [...document.querySelectorAll(selector)].flatMap(letters).map(run =>
    [run, run.toSorted((a, b) => a.line - b.line || a.x - b.x)]
      .map(order => order.map(letter => letter.text).join("")));
"""


def study(title, topics, sorts):
    """Each sort is a name and its columns, as a dictionary. Other cards are set aside."""
    def piles(columns):
        placed = sum(columns.values(), [])
        aside = {"cards": [card for card in range(len(topics)) if card not in placed]}
        named = [{"name": name, "cards": cards} for name, cards in columns.items()]
        return {"card_count": len(topics), "all": [aside, *named]}

    return {
        "brief": {"title": title, "topics": topics},
        "sorts": [{"participant": name, "piles": piles(columns)} for name, columns in sorts],
    }


def find(selector):
    return f"document.querySelector({json.dumps(selector)})"


def press(tab, selector):
    tab.wait_for(find(selector))
    tab.evaluate(f"{find(selector)}.click()")


def hover(tab, selector):
    tab.wait_for(find(selector))
    box = tab.evaluate(f"{find(selector)}.getBoundingClientRect().toJSON()")
    tab.call("Input.dispatchMouseEvent", type="mouseMoved", x=box["x"] + 5, y=box["y"] + 5)


def choose_file(tab, opened):
    tab.wait_for(find("input[type=file]"))
    tab.evaluate(f"""{{
        const chosen = new DataTransfer(), input = {find("input[type=file]")};
        chosen.items.add(new File([{json.dumps(json.dumps(opened))}], "study.json"));
        input.files = chosen.files;
        input.dispatchEvent(new Event("change", {{ bubbles: true }}));
    }}""")


def wait_for_title(tab, title):
    tab.wait_for(f"{find('h1')}.textContent == {json.dumps(title)}")


def open_study(tab, opened):
    tab.call("Emulation.setDeviceMetricsOverride",
             width=1400, height=1200, deviceScaleFactor=1, mobile=False)
    choose_file(tab, opened)
    wait_for_title(tab, opened["brief"]["title"])


def read(tab, selector):
    tab.wait_for(f"read({json.dumps(selector)}).length")
    return tab.evaluate(f"read({json.dumps(selector)})")


def expect_drawn(tab, selector, *lines):
    drawn = [run for _, run in read(tab, selector)]
    assert drawn == [line.replace(" ", "") for line in lines], f"{selector} is drawn as {drawn}"


def an_arabic_name(tab):
    name = "علي"
    topics = ["Apples", "Beans", "Cod", "Duck", "Nails", "Saws", "Stamps"]
    columns = {"Food": [0, 1, 2, 3], "Tools": [4, 5], "Post": [6]}
    open_study(tab, study("Market", topics, [("Bo", columns), (name, columns)]))
    tab.click("People")
    expect_drawn(tab, "article h3", "Bo · 100% match", f"{name} · 100% match")
    tab.click("Menus")
    expect_drawn(tab, ".fit > :first-child", "Bo 7 of 7 pairs", f"{name} 7 of 7 pairs")


def arabic_topics(tab):
    apples, beans, _ = topics = "تفاح فول سمك".split()
    most, other = {"A": [0, 1], "B": [2]}, {"A": [0], "B": [1, 2]}
    open_study(tab, study("Market", topics, [("P1", most), ("P2", most), ("P3", other)]))
    press(tab, "summary")
    expect_drawn(tab, "details li:first-child",
                 f"{apples} + {beans} · 67%: together 2 times out of 3")
    tab.click("Pairs")
    hover(tab, ".square")
    expect_drawn(tab, "[role=tooltip]", f"{apples} + {beans}: 2 of 3")


def every_screen(tab, words):
    """Whatever someone could have typed is one of these words, and nothing may be out of order."""
    title, other_title, first, second, third, food, tools, *topics = words
    faults = set()

    def look(awaited="body", tab=tab):
        read(tab, awaited)
        faults.update(f"{written} is drawn as {drawn}"
                      for written, drawn in read(tab, "body") if written != drawn)

    # The last topic is torn, and someone sets aside each of the first two.
    opened = study(title, topics, [
        (first, {food: [0, 1, 2, 5], tools: [3, 4]}),
        (second, {food: [1, 2], tools: [3, 4, 5]}),
        (third, {food: [0, 2], tools: [3, 4]}),
    ])
    open_study(tab, opened)
    press(tab, "summary")
    look("details li")

    tab.click("Pairs")
    look(".heatmap")
    for row in range(1, 16):
        press(tab, f"tbody tr:nth-child({row}) button")
        look()
    hover(tab, ".square")
    look("[role=tooltip]")

    tab.click("Menus")
    look(".doubt-note")
    for menu in ["What people called it", "Merge"]:
        tab.click(menu)
        look("[role=menuitem]")

    tab.click("People")
    look("article")
    press(tab, "article button")
    look("[role=alertdialog]")
    tab.click("Cancel")

    tab.click("More")
    press(tab, "[role=menuitem]")
    tab.wait_for(find("textarea"))
    tab.evaluate(f"{find('textarea')}.focus()")
    tab.call("Input.insertText", text="\n".join(["", *topics, ""]))
    look(".advice")

    other = Tab(tab.browser, tab.evaluate("location.href"), READER)
    choose_file(other, study(other_title, topics, []))
    look("[role=alertdialog]", other)
    other.click("Replace it")
    tab.call("Page.bringToFront")
    wait_for_title(tab, other_title)
    tab.click("Save")
    look("[role=alertdialog]")
    press(tab, "[role=alertdialog] button:last-child")

    hand_over(tab)
    look(".fan")
    start_turn(tab, first)
    look(".board")
    tab.call("Page.reload")
    look(".centered")
    assert not faults, "\n".join(["Out of order:", *sorted(faults)])


ARABIC = "سوق مكتبة علي ليلى عمر طعام أدوات تفاح فول سمك مسمار منشار طابع".split()
HEBREW = "שוק ספרייה דנה יוסי נועה אוכל כלים תפוח שעועית דג מסמר מסור בול".split()


def arabic_everywhere(tab):
    every_screen(tab, ARABIC)


# Pasted text can open a right-to-left embedding, and never close it.
def pasted_hebrew_everywhere(tab):
    every_screen(tab, [f"\u202b{word}" for word in HEBREW])


def main():
    url = serve_or_skip()
    for check in [an_arabic_name, arabic_topics, arabic_everywhere, pasted_hebrew_everywhere]:
        with tempfile.TemporaryDirectory(ignore_cleanup_errors=True) as profile:
            with open_then_kill(profile, url, READER) as tab:
                check(tab)


if __name__ == "__main__":
    main()
