"""A walk through everything that the page can show."""
import json


def slot(place):
    return f"[role=tab]:has([data-place={place}])"


def walk(tab):
    """Brings up each screen, dialog and notice in turn, and yields a name for it."""
    tab.visit("/")
    yield "guide"
    tab.visit("/nowhere")
    yield "nowhere"
    tab.visit("/sheep/paladin")
    tab.click("Count")
    yield "paladin"
    for tool, square in [("Companion", "d6"), ("Sheep", "d3"), ("Clover", "c5"), ("Fence", "a1")]:
        tab.click(tool, f"#square-{square}", "Count")
        yield f"tool-{tool}"
    tab.click("Remove note 2")
    yield "removal"
    tab.click("Ask the shepherd")
    yield "shepherd"
    tab.click("Ask", "Test my theory")
    yield "rejection"

    tab.visit("/sheep/old-riddle")
    tab.click(slot("turn"), "90° either way", slot("next_gait"), "Over a companion", slot("gait"), "Any distance")
    tab.click("Add a second way")
    for at in range(1, tab.run("document.querySelectorAll('.slot').length") + 1):
        tab.click(f"[role=tab]:has(.slot):nth-child({at})")
        yield f"slot-{at}"
        for part in tab.run("[...document.querySelectorAll('.tray [aria-pressed=false]')].map(it => it.innerText)"):
            tab.click(part)
            yield f"slot-{at}-{part}"
            tab.click("Undo theory change")

    tab.visit("/sheep/butterfoot")
    tab.click("Count", slot("gait"), "Until blocked", "Could it be anything else?")
    yield "answer"
    tab.click("Test my theory")
    yield "acceptance"
    tab.click("Bring the flock home", "Hint")
    yield "homecoming"
    tab.click(*(f"#square-{name}" for name in "f3 f1 e2 e1 b1 f1 c1 b1 b7 c1 c7".split()))
    yield "arrival"
    tab.click("Study")
    yield "found"
    tab.click("Forget this breed")
    yield "forgetting"

    tab.visit("/")
    addresses = tab.run("[...document.querySelectorAll('.breed')].map(it => it.pathname)")
    for address in addresses + [f"/sheep/stray-{number}" for number in [7, 8, 55, 9999]]:
        tab.visit(address)
        tab.click("Count")
        yield address.split("/")[-1]

    # The Heather Gryphon has the longest name, and is next once the others are home.
    ids = [address.split("/")[-1] for address in addresses]
    studies = {id: {"is_solved": True, "journey": {"has_come_home": id != "gryphon"}} for id in ids}
    tab.run(f"localStorage.sheep = JSON.stringify({json.dumps({'studies': studies | {'stray-8': {}}})})")
    tab.visit("/")
    yield "guide-with-ribbons"
    tab.visit("/sheep/summit-shag?stage=homecoming")
    while not tab.run("document.querySelector('.arrival') != null"):
        tab.click("Hint")
        tab.click("#square-" + tab.run("document.querySelector('.hint').dataset.square"))
    yield "arrival-of-three"

    tab.run("""localStorage.sheep = localStorage.sheep.replace('"studies":{', '"studies":{"stray-1":7,')""")
    tab.visit("/sheep/paladin")
    tab.run("Storage.prototype.setItem = () => { throw new DOMException('full', 'QuotaExceededError') }")
    tab.click("#square-g1", "Field guide")
    tab.wait_for("document.querySelectorAll('.alert').length == 2 && document.querySelector('.pen a')")
    yield "notices"
