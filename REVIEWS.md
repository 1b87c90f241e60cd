# Reviews

## 2027-01-09, at 7217523

One small bug, and no wrong count, verdict or hint.

### Bug: "Put it back" can bring a forgotten note into a fresh study

In a fresh game, in Chromium:

1. In tab A, open the Butterfoot, put a fence on d5, count, and remove the note.
2. Take tab A to another site.
3. In tab B, open the Butterfoot, choose "Until blocked", test it, and forget the breed. Clear the
   pasture, count, and remove that note.
4. In tab A, press the browser's Back.

**The right answer:** only tab B offers "Put it back". README.md says that the offer ends when the
notebook changes in any tab, when the breed is forgotten, or on leaving the screen, and that
forgetting drops all of a breed's progress.

**What it did:** tab A still offered it. Pressing it put the forgotten note on d5 into the fresh
notebook, and ended tab B's offer of its own note. Without step 3, the offer also outlasts the visit
to another site, which does no harm.

### Gaps for the owner to decide on

- **A killed browser loses recent play without a word,** as README.md allows. I counted six pastures,
  and killed Chromium ten seconds after the last. One note came back, with no notice.
- **Two tabs that save at once lose a change,** as README.md allows. Each removed a different note in
  the same millisecond, and in all 15 tries one of the two notes stayed. A person can hardly do that.
- **One unreadable note costs its breed everything,** ribbons too, as README.md allows. The player is
  told, and the text is kept, but the page has no way to get it back.
- **A rollback wins Sharp eye back.** Be rejected, remove that note, and find the rule. The release
  before this one (22022d3) shows Sharp eye as won. After one move there, so does this one.

### What I tried

In Chromium, on the built site:

- 2,000 random steps in two tabs, over five breeds. Every count, fit, rejection, removal and offer
  agreed with a separate model written from README.md, as did each move of their hinted homecomings.
- Double clicks and double taps on Remove, double clicks on "Put it back", notes, the question and the
  dialogs' buttons, and a held Enter. Windows from 340 to 1280 wide, Back with a dialog open, and odd
  addresses.
- Full storage, a save cut short, one bad study among good ones, and text that goes bad during play.
- Notebooks of up to 500 notes, on the slowest strays. Asking took 0.7 s at most, and removing 0.1 s.

As native code: asking and counting by turns for the twelve breeds and every stray on the Moor, with
the two ways in either order, and as one way where they add up to one. Breeds took 13 counts at most,
and strays 48. Neither asking about 8,000 random notebooks nor judging random theories was ever slow.

## 2027-01-09, a second review, at ac88f16

Two small bugs, and no wrong count, verdict, hint or ribbon. The bug and the gaps above are still open.

### Bug: Undo can bring a forgotten theory or journey into a fresh study

This is like the bug above, but in two other controls. Each case is a fresh game, in Chromium.

The theory's Undo:

1. In tab A, open the Butterfoot, and choose "Diagonally" and then "Uphill". Go to another site.
2. In tab B, choose "Straight" and "Until blocked", test it, and forget the breed. Choose "Any way"
   and then "Uphill".
3. In tab A, press the browser's Back, and then "Undo theory change".

A homecoming's Undo:

1. In tab A, find the Butterfoot's rule, move f3 to f1, and start over. Go to another site.
2. In tab B, forget the breed, find its rule again, move e2 to e1, and start over.
3. In tab A, press the browser's Back, and then "Undo".

**The right answer:** tab A has nothing to undo. README.md says that Undo never undoes another tab's
work, that the theory's steps end when the breed is forgotten, and that the chance to bring a journey
back ends with the next move in any tab.

**What it did:** in the first case, tab B's theory became "Diagonally", which the fresh study never
had, and tab B could no longer undo its own changes. In the second, the forgotten move from f3 to f1
appeared in the fresh homecoming, in both tabs.

### Bug: in high contrast, the chosen part's name can't be read

Turn on forced colors, as Windows' high contrast does (I used Chromium's emulation), and open the
Paladin.

**The right answer:** the tray reads "Straight", "Diagonally", "Any way" and "Uphill".

**What it did:** "Straight", the chosen part, was white on near white, and in a dark theme black on
near black. The slot above still names it. In the dark theme, the open note's "your theory says 4" was
also hard to read, in pink on turquoise.

### Gaps for the owner to decide on

- **After one failed save, a tab can stop saving until it's reloaded.** With a note saved in tab A, I
  filled the storage and counted. The page said that it couldn't save, and I dismissed that, since at
  1280 by 800 it covers Count. I counted again, put up a fence for another breed in tab B, and freed the
  storage. Tab A then took two more counts with no notice, and a reload left one note of five. Without
  tab B's fence, all five were saved. The game alone would hardly ever fill the storage.
- **Forgetting a breed leaves its pasture on the board, and its Undo steps.** Undo then brings back the
  pastures from before, a rejection's among them, and saves them in the fresh study. README.md says
  that forgetting drops all progress, but not whether these count.
- **C does nothing straight after "Could it be anything else?",** though the page says "Count this
  pasture" and Count's tip names that key. The keys also do nothing on a page that has just loaded.
  They wait until the focus is on the board's side.
- **Large text overflows a narrow window.** With the browser's font at 24 pixels and a window 390 wide,
  "Clear the pasture" and "Uphill" lie past the right edge, and the page scrolls sideways.

### What I tried

In Chromium, on the built site:

- 1,300 random steps of homecomings in two tabs, over seven breeds and three strays: moves by click and
  drag, forbidden moves, Undo, starting over, hints, dead ends and reloads. Every flock, ring, hint,
  shortest way and homecoming ribbon agreed with a separate model written from README.md.
- Opening all 9,999 strays. None failed or saved anything, and the slowest took under a second.
- Back and Forward between breeds, blocked storage, storage cleared during play, and going offline.
- Drags by mouse and pen, off the board, and with a key pressed partway. The keys with Caps Lock and
  modifiers. Double clicks and taps on "Test my theory", the second way's button and the guide's links.
- Dark mode, high contrast, large text, and a rejection on a phone that's on its side.

As native code: asking and counting by turns with every right wording of the twelve breeds, and of the
48 strays on the Moor that take 35 counts or more. None took over README.md's 13 and 50.
