# Reviews

## 2027-01-09, at 7217523

One small bug, and no wrong count, verdict or hint.

### Bug: "Put it back" can bring a forgotten note into a fresh study

In a fresh game, in Chromium:

1. In tab A, open the Butterfoot, put a fence on d5, count, and remove the note.
2. Take tab A to another site.
3. In tab B, open the Butterfoot, choose "Until blocked", test it, and forget the breed. Clear the
   pasture, count, and remove that note.
4. In tab A, press the browser's Back.

**The right answer:** only tab B offers "Put it back". README.md says that the offer ends when the
notebook changes in any tab, when the breed is forgotten, or on leaving the screen, and that
forgetting drops all of a breed's progress.

**What it did:** tab A still offered it. Pressing it put the forgotten note on d5 into the fresh
notebook, and ended tab B's offer of its own note. Without step 3, the offer also outlasts the visit
to another site, which does no harm.

### Gaps for the owner to decide on

- **A killed browser loses recent play without a word,** as README.md allows. I counted six pastures,
  and killed Chromium ten seconds after the last. One note came back, with no notice.
- **Two tabs that save at once lose a change,** as README.md allows. Each removed a different note in
  the same millisecond, and in all 15 tries one of the two notes stayed. A person can hardly do that.
- **One unreadable note costs its breed everything,** ribbons too, as README.md allows. The player is
  told, and the text is kept, but the page has no way to get it back.
- **A rollback wins Sharp eye back.** Be rejected, remove that note, and find the rule. The release
  before this one (22022d3) shows Sharp eye as won. After one move there, so does this one.

### What I tried

In Chromium, on the built site:

- 2,000 random steps in two tabs, over five breeds. Every count, fit, rejection, removal and offer
  agreed with a separate model written from README.md, as did each move of their hinted homecomings.
- Double clicks and double taps on Remove, double clicks on "Put it back", notes, the question and the
  dialogs' buttons, and a held Enter. Windows from 340 to 1280 wide, Back with a dialog open, and odd
  addresses.
- Full storage, a save cut short, one bad study among good ones, and text that goes bad during play.
- Notebooks of up to 500 notes, on the slowest strays. Asking took 0.7 s at most, and removing 0.1 s.

As native code: asking and counting by turns for the twelve breeds and every stray on the Moor, with
the two ways in either order, and as one way where they add up to one. Breeds took 13 counts at most,
and strays 48. Neither asking about 8,000 random notebooks nor judging random theories was ever slow.
