# How These Sheep Jump

A board puzzle for the browser. Each breed of sheep moves like a piece from an unknown game, and you
work out its rule by counting.

1. **Count.** Lay out fences, companions and clover on a 7 by 7 pasture, and move the sheep if you
   like. Count tells you how many squares it could reach in one move, and how many of those have
   clover, but not which.
2. **Work it out.** Assemble a theory from movement parts. The board draws your theory's moves, and
   the notebook marks each count that it goes against. Remove the notes that you don't need. Ask "Could
   it be anything else?" until nothing else fits, and then test it.
3. **Bring them home.** Use the rule to get a flock onto the straw, in as few moves as you can.

There are twelve breeds, and 9,999 strays that are made up from the number in their address.
Progress is saved in the browser, along with the pasture that you last laid out for each breed.
Click, tap or, with a mouse, drag. A drag that takes pieces away takes only the tool's own kind. On
the board, the arrow keys and Enter work too. On the study screen, 1 to 4 choose a tool, C counts and
U undoes, wherever the focus is, unless a dialog is open. With Alt, Control or Meta held, those keys
and the arrows are left to the browser. Control+Z undoes too, while the focus is on the board's side.

With forced colors on, whatever is chosen or open is as readable as the rest, and has a heavy ring or
the system's highlight. With the browser's font at 24 pixels and a window 390 wide, every screen fits
the window's width, with no word cut off.

It's written in Stet, whose pages are experimental. It has only been tried in Chromium.

    stet run --watch                  # serves it, and prints the address
    stet prove --thorough
    stet test --thorough --scripts    # needs Chromium and Python 3
    slow/strays.sh                    # checks all 9,999 strays, in about eight minutes
    stet release                      # writes the site to site/dist

A host has to serve site/dist at the top of its site, and answer `/sheep/…` with index.html.

## How sheep move

A rule has one or two *ways* of moving. A way sets off straight, diagonally, in any direction or
uphill, and runs one *leg*. It may then have to turn, and run a second. A leg goes one square, two
squares, any distance, until it's blocked, or to just past a companion or a fence. On the way it
jumps nothing, fences or anything.

The brief left these open:

- Fences and companions each fill a square, and the edge of the pasture blocks everything.
- Every leg ends on grass, so a sheep can't turn in the air. Staying put isn't a move.
- A rejection shows one square that the theory has wrong, as well as the count, since a wrong theory
  can have the right count. That and the shepherd's clues are the only ways to learn more than a
  count, and either costs the Sharp eye ribbon.
- In a homecoming, the sheep are companions to one another. They stay on the board, and may leave the
  fold again until all of them are in it.
- A hint costs the Shortest way ribbon until the player starts over, since a ribbon lost for good
  would put people off asking. Being told that there's no way home costs nothing.

## Clover

- Clover is planted and taken away as fences are. It replaces a fence or a companion, and they
  replace it. The sheep can't be placed on it, nor it under the sheep.
- For moving, it's grass: a sheep may land on it, turn on it and pass it.
- A pasture with clover has two numbers, and a theory fits its note only if both agree. Pastures that
  differ only in clover are separate notes.
- It costs no ribbon. Rejections and homecomings have none.

## Could it be anything else?

The button is offered while the rule isn't found, the notebook isn't empty, and the theory fits every
note. A *rival* is a theory that can be built from the region's parts, fits every note and its
disputed squares, and gives different moves from the player's in some pasture. Clues play no part.

- With no rival, nothing else fits. The player still has to test the theory.
- Otherwise the board gets an uncounted pasture, for which the theory and a rival give different
  numbers. It's the one that would reject the theory if that rival were the truth, with one patch of
  clover if their totals there are equal. The rival is never shown.
- Asking costs no ribbon, and alters neither the theory nor the notebook. The same region, theory and
  notebook always get the same answer, within two seconds.
- The answer goes when the theory or the notebook changes, in any tab. "Another theory fits too" also
  goes when its pasture leaves the board. Neither comes back with an Undo, or outlasts the screen.

A player who has the right theory, and counts the bare pasture and then each one that's offered, is
sure of any breed in 13 counts at most. Most strays take under 15. About one in a hundred on the
Moor takes up to 50, since its two ways add up to one, and any second way could be hiding behind that.

## Removing a note

Every note has a Remove button, before and after the rule is found. It asks no question.

- The note leaves the notebook in every tab, and stays out after a reload. The others keep their
  order, and are numbered from 1 again.
- Only the chosen note goes, whatever another tab has just done. If it has gone already, nothing
  changes. A double click removes one note, and not also the one that moves into its place.
- The board and the theory stay as they are. The pasture's count is hidden again, and counting it
  makes it the newest note.
- Whether the theory fits, the notebook's advice and "Could it be anything else?" go by the notes that
  are left.
- No ribbon comes or goes. A rejection's note takes its disputed squares with it, but the rejection
  still costs Sharp eye.
- The notebook then says "Note removed". "Put it back" leaves it exactly as it was before, disputed
  squares and all. That's offered for the last removal only, in the tab that made it. It ends when the
  notebook next changes in any tab, when the breed is forgotten, or on leaving the screen. Counting a
  pasture that already has a note is no change.

## Undo

Undo brings back exactly what was there, and never undoes another tab's work. It never removes a
note, a clue or a ribbon, never brings a note back, and never wins a ribbon back from a hint, a clue
or a rejection.

- **The pasture's** takes back a click, a whole drag, a clearing, or a pasture that a note, a
  rejection or an answer put on the board. The keys are for this one alone.
- **The theory's** takes back one change for each press: a part chosen, or a second way added or
  removed, with every part that the change dropped. Choosing the part that's already there is no
  change. It alters only the theory, and is gone once the rule is found. Its steps last until a
  reload, or until another tab changes that theory or the breed is forgotten.
- **A homecoming's** takes back the last move. Straight after "Start over", it brings the journey back
  as it was, with its moves and whether a hint had been taken. Only the tab that started over has
  that chance, which ends with the next move or hint in any tab, or on leaving the screen.

Tabs share one flock, so a homecoming's Undo takes back the last move on its board, whichever tab
made it. In a tab that hasn't yet heard of another's moves, it only brings the board up to date.
Each tab has its own pasture, and one that Undo brings back is saved like any other.

## Forgetting a breed

- It drops the breed's notes, theory, clues, moves and ribbons, and a stray leaves the guide. None of
  them gets into the fresh study. Other breeds are left alone.
- It ends that breed's "Put it back", its theory's Undo, its homecoming's Undo and any answer to "Could
  it be anything else?", in every tab. That's so however long the tab was away, and however alike the
  two studies are.
- A tab that couldn't save drops its unsaved play with that breed too.
- It leaves the pasture on an open board, with its Undo.

## What's saved

- Each breed has one saved pasture, so of two tabs' uncounted pastures, the later is kept. Undo's
  steps aren't saved, nor is a removed note. A stray is listed in the guide once anything has been
  saved for it.
- Each theory, notebook and journey is saved with a count of its changes, by which a tab knows that its
  Undo, its answer or its "Put it back" no longer applies. A forgotten breed leaves one number behind,
  so that its fresh study counts on from there. An earlier release drops that number when it saves.
- A release from before notes could be removed may give Sharp eye back, once a rejection's note has
  been removed.
- A saved study that can't be read gives that breed a fresh start, and leaves the others alone. Text
  that can't be read at all does that for every breed. The browser keeps the last such text, under
  `sheep.replaced` or `sheep.unread`.
- A notice at the top of every screen then names each breed or stray that starts afresh, or says that
  all do. It outlasts play and reloads until it's dismissed, in any tab, and doesn't return for the
  same loss. A tab that had a game open when the whole text went bad carries on with that game, and
  has no loss to tell of.
- For as long as a tab shows play that it couldn't save, a notice at the top of every screen says so.
  It covers no control, and the page scrolls to it when it appears or changes. It can't be dismissed,
  and goes once the play is saved. When there's room again, the next change saves it all.
- If another tab has saved meanwhile, its work is never overwritten. The first tab goes on with its
  own game, and hears of nothing from other tabs but a breed that's forgotten. Its notice says that a
  reload will drop the unsaved play and start saving again.
- A browser that's killed can lose its last minute of saves, and two tabs that save within a few
  milliseconds can lose one change.

## The rules that it keeps

**Proved,** for every rule and pasture, whenever the code returns an answer.

Counts and theories:

- The count is the number of squares that the sheep can reach, so each counts once, however many
  ways lead there. None of them holds a fence, a companion or the sheep itself. The clover number
  is how many of those squares have clover.
- Clover never changes where a sheep can go, and never shares a square with the sheep or a piece.
- A theory is rejected only with a pasture, and a square in it, that the theory and the true rule
  disagree about. That pasture has no clover, and goes in the notebook.
- A theory is accepted only if it gives the same moves as the true rule in every pasture, however
  it's worded. Such a theory fits every note. Judging a theory always comes to an end.
- "Nothing else fits" is the answer only when there's no rival. The theory will then be accepted, so
  long as the sheep's own rule can be built from its region's parts.
- "Another theory fits too" is the answer only when there's a rival. The theory and the rival give
  different numbers for the pasture that's laid out, so counting it rules out at least one of them.
  That pasture isn't in the notebook yet. It's the one that would reject the theory if the rival were
  the truth, with one patch of clover just when their totals are equal.
- Until the rule is found, the study screen is told nothing of it but the numbers, the disputed
  squares, the clues and whether there are more clues to come. Which pasture and square a rejection
  picks does depend on the rule.

The notebook and the theory:

- No clue is ever lost, and an accepted theory never changes. A note and its disputed squares stay
  until that note is removed. A rejection adds only its own pasture and square.
- A rejection or a clue counts as help for good, and a count never does.
- Removing takes out the note on the chosen pasture, whatever its number is by then, and the others
  keep their order. It alters no theory, clue or ribbon, nor the pasture that the player comes back to.
- "Put it back", straight after a removal, gives exactly the notebook from before. It does nothing once
  the notebook has changed again, even if it has been changed back. That it still works after other
  play is only tested.
- Undoing a change to the theory, straight after it, gives exactly the theory from before. The
  theory's Undo alters no note, clue or ribbon, and does nothing once another tab has changed the
  theory. Going back several steps is only tested.
- Forgetting a breed alters no other breed's study. No "Put it back", theory's Undo, undoing of "Start
  over" or answer that applied to the forgotten study applies to the fresh one.

Homecomings:

- Every homecoming that's shown has a solution under its breed's rule, and no way home is shorter than
  its "Shortest way". A map of the right size is refused only if its flock can't get home. That no
  breed's or stray's map is refused is only tested.
- A move is made just when the rule allows it and the flock isn't yet home. It moves no other sheep,
  and no sheep is ever on a fence, a companion or another sheep.
- A homecoming starts as its map shows, and the flock is where the saved moves take it from there.
  A saved move that the rule forbids moves nobody.
- A hint is the first move of a shortest way home, and there's none only if the flock is home or
  can't get there.
- All home is won just by the move that brings the last sheep in. Shortest way is won just when that
  took the fewest moves, with no hint since starting over. Nothing in a homecoming takes either away.
- Undoing "Start over" brings back exactly the moves and the hint that it dropped, and does nothing if
  the journey has changed since. Taking back a move doesn't make up for a hint.

The proofs have three limits:

- Apart from forgetting, they stop at rules/. Handing the rules the right breed's study, saving it and
  drawing it are only tested.
- Those on forgetting show that the fresh study's counts of changes begin above the old one's, and only
  go up. That play goes on in that study, in every tab, even one that can't save, is only tested.
- They take "can reach" from rules/reach.stet, which puts "How sheep move" as a definition. That shares
  the board's lines, the directions of each heading and turn, and what each jump clears with the code,
  so those are only tested, against a separate square-by-square walk. Which parts a region offers to a
  rival is only tested too.

**Kept by the compiler:** the views in study/ get a `Specimen`, whose rule and lore are private, and
package.stet doesn't let them look a breed up. The guide, the frame round the game and the
homecoming do get the whole breed. The search for a rival is a pure function of the region, the theory
and the notes with their answers, and its reply holds no rule. The rules are also in the page's code, for anyone who reads that.

**Checked each time a homecoming is opened:** its solution is played move by move under the breed's
true rule, and has to end with every sheep in the fold.

**Only tested:**

- That each breed's and each stray's map has a way home, and that making up a stray and searching for
  a way come to an end. A stray can take half a second or more.
- That every breed and stray can be assembled from the parts that its region offers.
- When "Could it be anything else?" is offered, that asking saves no change to the theory or the
  notebook, when its answer goes, and how many counts it takes to be sure.
- That a Remove button names its own note's pasture, and that "Put it back" is offered only in the tab
  that removed the note, and not after leaving the screen.
- That the breeds and strays are the ones that people have already studied, and that a game which the
  first release saved still loads.
- That the guide and the frame give nothing away, and that the homecoming stays shut until the rule
  is found. One test compares the pages of strays that look alike and move differently.
- How a rule is put into words, and cut into clues.
- What a click or a drag does to a pasture, the pasture's Undo, and the notices of unsaved play and
  lost progress.
- The keys, forced colors and large text. For the last two, the scripts in test/ walk through every
  screen in Chromium, with those settings emulated.
- Which ribbons are shown, saving, and all that the page draws and says. One test plays all twelve
  breeds to the end through the page's own controls.

**Only measured:** the two seconds. The slowest of 2,000 strays on the Moor takes about one in
Chromium, with over fifty notes. To time it again, run
`stet profile site/src/study/asking.tests --only "over thirty"`.

The gate tries the twelve breeds and about 200 strays, and slow/strays.sh tries every stray. Both
also compare each shortest way with a separate search, which moves by the square-by-square walk.

## Where things are

| In site/src | |
|-|-|
| rules/ | The game, with no vars or views. Begin with parts, routes, moves and judge |
| rules/reach.stet | What the claims mean by "can reach" |
| rules/specimen.stet | All that the study screen may know of a rule |
| rules/rivals.stet | "Could it be anything else?", which uses candidates, survey and squares |
| rules/forgetting.stet | Why no offer or answer outlasts a forgetting |
| rules/solutions.stet | What the claims mean by a way home |
| rules/proofs/ | Why the solver finds the shortest way, and the search misses no rival |
| progress/ | What's saved, and the actions that change it |
| layout.stet | The notices of unsaved play and lost progress, above every screen |
| guide/, study/, homecoming/ | The three screens |
| play/ | The frame and the board that a study and a homecoming share |
| art/ | The SVG drawings |

Saved notes name a breed by its id, and a stray by its number. So a change to a breed's rule, or to
how strays are made up, changes the sheep that people have already studied. rules/pins.tests
fails on such a change, and slow/strays.sh does if it touches only a few strays.

The page uses Stet's look, icons, dialog, tabs, tooltips, shortcuts and undo. It leaves out
extra/sortable, since pieces are dragged to squares and not into an order, and widgets/list_keys,
since the board's arrows go in two dimensions. Parts are chosen from a tray and not from
widgets/menus, so that they stay in sight while the board shows what each one does. There are no
toasts, since each message belongs beside the board for as long as it's true, and the notices of
unsaved play and lost progress would cover a phone's controls for as long as they stayed. "Note
removed" belongs to the notebook in the same way, and stays in sight at its top until the offer ends.
