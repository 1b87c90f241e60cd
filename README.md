# How These Sheep Jump

This is a board puzzle for the browser, for people who like to work things out by experiment. Each
breed of sheep moves like a piece from an unknown game. You arrange a pasture around it, and are told
only how many squares it could reach in one move. From those counts you work out its rule, and then
you use the rule to get a flock home. There are twelve breeds, and 9,999 strays that are made up from
the number in their address.

## Running it

The game is written in Stet. Run this in the project's folder, and open the address that it prints:

    stet run --watch

## How to play

1. **Count.** Lay out fences, companions and clover on the 7 by 7 pasture, and move the sheep if you
   like. Count tells you how many squares it could reach, and how many of those have clover, but not
   which. The notebook keeps each count as a note.
2. **Work it out.** Assemble a theory from movement parts. The board draws your theory's moves, and
   the notebook marks each note that it goes against. Ask "Could it be anything else?" until nothing
   else fits, and then test the theory. If you're stuck, the shepherd has clues.
3. **Bring them home.** Finding the rule opens the homecoming, in which you get a flock onto the
   straw in as few moves as you can.

You can click, tap or, with a mouse, drag. Your progress is saved in the browser.

### A short game

1. Choose the Butterfoot in the field guide, and press **Count**. The sheep can reach **4 squares**,
   which fits the theory that you start with: it sets off straight and goes one square.
2. Click d5 to put up a fence, and count again. It can reach **3 squares**, which fits too.
3. Press **Could it be anything else?** Another theory fits, so the board gets a pasture with clover
   on d5. Count it, and you get **4 squares, 0 with clover**. The sheep can't stop on d5 after all.
4. In your theory, open **Goes** and choose **Until blocked**. Ask again, and the clover is on d7.
   Count that, and you get **4 squares, 1 with clover**, just as your theory says.
5. Ask once more, and nothing else fits. Press **Test my theory**, and then **Bring the flock home**.
6. Move f3 to f1, e2 to e1, e1 to b1, f1 to c1, b1 to b7 and c1 to c7, by clicking a sheep and then a
   square. The page says **Home in 6 moves**, and you have won all three ribbons.

## What's proved, and what's only tested

The [rules](#the-rules) are given in full below. These parts of them are **proved,** for every rule
and pasture, whenever the code returns:

- Counts are right. Each square counts once, and clover changes no move.
- A theory is accepted just when it moves as the sheep does, and a rejection's evidence is true.
  Judging always comes to an end, and a theory that would be accepted fits every note.
- "Could it be anything else?" is answered truly, and the pasture that it lays out is a new one that
  rules out the theory or its rival. If nothing else fits, the theory will be accepted, so long as the
  sheep's rule can be built from its region's parts.
- Until the rule is found, the study screen is given nothing of it but the numbers, the disputed
  squares, the clues and whether there are more. Which pasture and square a rejection picks does
  depend on the rule.
- A study loses no clue, no accepted theory and no note but the one that's removed. Removing a note
  and undoing a change to the theory alter nothing else that the player has.
- Nothing makes up for a rejection or a clue, and a count never costs Sharp eye.
- "Put it back", the theory's Undo and the undoing of "Start over", used straight away, restore
  exactly what was there. They do nothing once another tab has changed what they're about.
- Forgetting a breed alters no other, and no offer about the old study applies to the fresh one.
- Every homecoming that's shown can be solved, and nothing beats its "Shortest way". Its moves, its
  hints and its two ribbons follow the rules. A map of the right size is refused only if its flock
  can't get home.

The proofs take "can reach" from rules/reach.stet, which puts "How sheep move" as a definition. Apart
from forgetting, they stop at rules/. So all of this is **only tested:**

- The board's lines, the directions of each heading and turn, and what each jump clears. The
  definition shares those with the code, so they're compared with a separate square-by-square walk.
- Which parts a region offers, and that every breed and stray can be built from them, has a way home
  and is the one that people have already studied. The same goes for how many counts it takes to be
  sure, and that making up a stray and searching for a way home come to an end.
- Handing the rules the right study and the right note, saving, loading earlier saves, and both
  notices. That includes play going on in the fresh study after a forgetting, in every tab.
- When the page makes an offer and when it drops one, that "Put it back" still works after other
  play, undoing several changes to a theory, and that asking saves nothing.
- That the guide and the frame give nothing away, and that the homecoming stays shut until the rule
  is found.
- Clicks, drags, keys, the pasture's Undo, the wording of rules and clues, and all that the page draws
  and says. Forced colors and large text are tried in Chromium, with those settings emulated.

The **compiler** keeps the rule from the views in study/. They get a `Specimen`, whose rule and lore
are private, and package.stet doesn't let them look a breed up. The search for a rival is given only
what the player can see. The guide, the frame and the homecoming do get the whole breed.

A homecoming's solution is also **checked each time** that it's opened, move by move. The two seconds
for an answer are **only measured:** the slowest of 2,000 strays on the Moor took about one.

## The rules

### How sheep move

A rule has one or two *ways* of moving. A way sets off straight, diagonally, in any direction or
uphill, and runs one *leg*. It may then have to turn, and run a second. A leg goes one square, two
squares, any distance, until it's blocked, or to just past a companion or a fence. As it goes, it
jumps nothing, fences or anything.

- Fences and companions each fill a square, and the edge of the pasture blocks everything.
- Every leg ends on grass, so a sheep can't turn in the air. Staying put isn't a move.
- For moving, clover is grass: a sheep may land on it, turn on it and pass it.

### The pasture and the notebook

- Fences, companions and clover are all put down and taken away alike. They replace one another, and
  none shares a square with the sheep. A drag that takes pieces away takes only the tool's own kind.
- A count includes each square once, however many ways lead there. A pasture with clover has two
  numbers, and a theory fits its note only if both agree.
- Each pasture has one note, and pastures that differ only in clover are separate notes.
- Every note has a Remove button, before and after the rule is found, which asks no question. The
  note leaves every tab with its disputed squares, and stays out after a reload. The others keep their
  order, and are numbered from 1 again.
- Only the chosen note goes, whatever another tab has just done, and nothing does if it has gone
  already. A double click removes one note. The board and the theory don't change.
- A removed note's count is hidden again, and counting it makes it the newest note. Whether the theory
  fits, the notebook's advice and the answers go by the notes that are left.

### Testing a theory

- A theory is accepted if it gives the true moves in every pasture, however it's worded. It can't be
  changed after that.
- Otherwise it's rejected with a pasture that has no clover, which goes on the board and in the
  notebook. A wrong theory can have the right count, so one *disputed* square is shown as well. That
  and the shepherd's clues are the only ways to learn more than a count.

### Could it be anything else?

You can ask while the rule isn't found, the notebook isn't empty, and the theory fits every note. A
*rival* is a theory that can be built from the region's parts, fits every note and its disputed
squares, and gives different moves from yours in some pasture. Clues play no part.

- With no rival, the *answer* is that nothing else fits. You still have to test the theory.
- Otherwise another theory fits too, and the board gets an uncounted pasture for which the two give
  different numbers. It's the one that would reject your theory if that rival were the truth, with one
  patch of clover if their totals there are equal. The rival is never shown.
- Asking alters neither the theory nor the notebook. The same region, theory and notebook always get
  the same answer, within two seconds.

If you have the right theory, and count the bare pasture and then each one that you're given, you're
sure of any breed in 13 counts at most. Most strays take under 15. About one in a hundred on the Moor
takes up to 50, since its two ways add up to one, and any second way could be hiding behind that.

### Homecomings and ribbons

- A homecoming starts as its map shows, and has no clover. The sheep are companions to one another,
  and move one at a time. They stay on the board, and may leave the fold again until all are in it.
- A hint is the first move of a shortest way home. Being told that there's no way home isn't a hint.
- **Sharp eye** is won by finding the rule with no rejection and no clue. Either counts for good, even
  if the rejection's note is removed.
- **All home** is won by the move that brings the last sheep in.
- **Shortest way** is won if that took the fewest moves, with no hint since starting over. A hint
  doesn't count for good, since that would put people off asking.
- Nothing else costs a ribbon, and one that has been won lasts as long as its study.

### Taking things back

An Undo brings back exactly what was there. It never removes a note, a clue or a ribbon, brings a
note back, or makes up for a hint, a clue or a rejection. Nor does it undo another tab's work, except
that tabs share one flock.

- **The pasture's Undo** takes back a click, a whole drag, a clearing, or a pasture that a note, a
  rejection or an answer put on the board. Each tab has its own pasture.
- **The theory's Undo** alters only the theory. Each press takes back a part chosen, or a second way
  added or removed, with every part that this dropped.
- **A homecoming's Undo** takes back the last move on its board, whichever tab made it. In a tab that
  hasn't yet heard of another's moves, it only brings the board up to date. Straight after "Start
  over", it brings the journey back, with its moves and whether a hint had been taken.
- **"Put it back"** is shown with "Note removed". It leaves the notebook exactly as it was before the
  last removal, disputed squares and all.
- **Forgetting a breed** drops its notes, theory, clues, moves and ribbons, and no other breed's. A
  stray leaves the guide. None of that gets into the fresh study, and a tab that couldn't save drops
  its unsaved play with that breed too. An open board keeps its pasture, and that pasture's Undo.

### When an offer ends

Four things are *offers*, which belong to the tab that made them:

| The offer | It ends when |
|-|-|
| "Put it back" | The notebook changes, in any tab. |
| The theory's Undo | Another tab changes the theory, or the rule is found. |
| Undoing "Start over" | There's a move or a hint, in any tab. |
| An answer | The theory or the notebook changes, in any tab, or the rule is found. |

"Another theory fits too" also ends when its pasture leaves the board. Every offer ends on a reload,
or when its tab hears that the study has been lost. All but the theory's Undo end on leaving the
screen. Forgetting the breed ends them in every tab, however long it was away, and however alike the
two studies are.

Changing something back, as by an Undo, doesn't revive an offer. Counting a pasture that has a note,
or choosing the part that's already there, is no change.

### Keys and display

- On the board, the arrow keys and Enter work. On the study screen, 1 to 4 choose a tool, C counts and
  U undoes, wherever the focus is, unless a dialog is open. With Alt, Control or Meta held, those keys
  and the arrows are left to the browser.
- Control+Z undoes too, while the focus is on the board's side. It and U are only for the pasture.
- With forced colors on, whatever is chosen or open is as readable as the rest, and has a heavy ring
  or the system's highlight.
- With the browser's font at 24 pixels and a window 390 wide, every screen fits the window's width,
  with no word cut off.

### What's saved

- Each breed's study is saved with the pasture that was last laid out, by any tab or by an Undo.
  Offers and Undo's steps aren't saved. A stray is listed in the guide once anything is saved for it.
- A theory, a notebook and a journey are each saved with a count of their changes. A forgotten breed
  leaves one number behind, so that its fresh study counts on from there.
- A journey is saved as its moves, and one that the rule forbids moves nobody.
- A study that can't be read gives that breed alone a fresh start, and text that can't be read at all
  does that for every breed. The browser keeps the last such text, under `sheep.replaced` or
  `sheep.unread`. A tab that had a game open when the whole text went bad carries on with that game,
  and has lost nothing.
- After a loss, a notice at the top of every screen names each breed or stray that starts afresh, or
  says that all do. It outlasts play and reloads until it's dismissed, in any tab, and doesn't return
  for the same loss.
- For as long as a tab shows play that it couldn't save, a notice at the top of every screen says so.
  It can't be dismissed, it covers no control, and the page scrolls to it when it appears or changes.
  When there's room again, the next change saves it all.
- But if another tab has saved meanwhile, its work is never overwritten. The first tab goes on with
  its own game, and hears of nothing from other tabs but a breed that's forgotten. Its notice says
  that a reload will drop the unsaved play and start saving again.

## Limits

- The player can scroll away from the notice of unsaved play.
- Without a touch screen, plain text stays at 16 pixels, whatever the browser's font is.
- An earlier release drops a forgotten breed's number when it saves. One from before notes could be
  removed may also give Sharp eye back, once a rejection's note has been removed.
- A study that can't be read leaves no number behind. So a tab that was away for the loss may make an
  old offer again, if the fresh study comes to look the same after as many changes.
- A browser that's killed can lose its last minute of saves, and two tabs that save within a few
  milliseconds can lose one change.
- A stray can take half a second or more to make up.
- Every breed's rule is in the page's code, for anyone who reads that.
- Stet's pages are experimental, and this one has only been tried in Chromium.

## Working on it

    stet prove --thorough
    stet test --thorough --scripts    # needs Chromium and Python 3, and tries about 200 strays
    slow/strays.sh                    # tries all 9,999 strays, in about eight minutes
    stet profile site/src/study/asking.tests --only "over thirty"    # times the slowest answer
    stet release                      # writes the site to site/dist

A host has to serve site/dist at the top of its site, and answer `/sheep/…` with index.html.

| In site/src | |
|-|-|
| rules/ | The game, with no vars or views. Begin with parts, routes, moves and judge |
| rules/reach.stet, solutions.stet | What the claims mean by "can reach", and by a way home |
| rules/specimen.stet | All that the study screen may know of a rule |
| rules/rivals.stet | "Could it be anything else?", which uses candidates, survey and squares |
| rules/offers.stet, and holder.stet | How an offer knows that it has ended, and how it's dropped |
| rules/proofs/ | Why the solver finds the shortest way, and the search misses no rival |
| progress/ | What's saved, and the actions that change it. Begin with store |
| layout.stet | The two notices, above every screen |
| guide/, study/, homecoming/ | The three screens. The study's keys are in study/keys.stet |
| play/, art/ | The frame and the board that two screens share, and the SVG drawings |
| player.tests, tabs.tests | What the page tests share |

In the code, a way home is a *solution*, and what a rule says about a note is a *reading*.

reach.stet, solutions.stet, the other spec functions, and the plain walk and search in
rules/helpers.tests look like copies of the code on purpose. Keep them apart from what they check.

Saved notes name a breed by its id, and a stray by its number. So a change to a breed's rule, or to
how strays are made up, changes the sheep that people have already studied. rules/pins.tests fails on
such a change, and slow/strays.sh does if it touches only a few strays.

The page uses Stet's look, icons, dialog, tabs, tooltips, shortcuts and undo. It leaves out
extra/sortable, since pieces are dragged to squares and not into an order, and widgets/list_keys,
since the board's arrows go in two dimensions. Parts are chosen from a tray and not from
widgets/menus, so that they stay in sight while the board shows what each one does. There are no
toasts, since they would cover a phone's controls, and each message belongs in its place for as long
as it's true. "Note removed", for one, stays in sight at the top of the notebook until its offer ends.
