# How These Sheep Jump

A board puzzle for the browser. Each breed of sheep moves like a piece from an unknown game, and you
work out its rule by counting.

1. **Count.** Lay out fences and companions on a 7 by 7 pasture, and move the sheep if you like.
   Count tells you how many squares it could reach in one move, but not which.
2. **Work it out.** Assemble a theory from movement parts. The board draws your theory's moves, and
   the notebook marks each count that it goes against. Test it when you're ready.
3. **Bring them home.** Use the rule to get a flock onto the straw, in as few moves as you can.

There are twelve breeds, and 9,999 strays that are made up from the number in their address.
Progress is saved in the browser. Click, tap or, with a mouse, drag. On the board, the arrow keys and
Enter work too, and while you study, 1, 2 and 3 choose a tool, C counts and U undoes.

It's written in Stet, whose pages are experimental. It has only been tried in Chromium.

    stet run --watch                  # serves it, and prints the address
    stet prove --thorough
    stet test --thorough --scripts    # needs Chromium
    stet release                      # writes the site to site/dist

A host has to serve site/dist at the top of its site, and answer `/sheep/…` with index.html.

## How sheep move

A rule has one or two *ways* of moving. A way sets off straight, diagonally, in any direction or
uphill, and runs one *leg*. It may then have to turn, and run a second. A leg goes one square, two
squares, any distance, until it's blocked, or to just past a companion or a fence. On the way it
jumps nothing, fences or anything.

The brief left these open:

- Fences and companions each fill a square, and the edge of the pasture blocks everything.
- Every leg ends on grass, so a sheep can't turn in the air. Staying put isn't a move.
- A rejection shows one square that the theory has wrong, as well as the count, since a wrong theory
  can have the right count. That and the shepherd's clues are the only ways to learn more than a
  count, and either costs the Sharp eye ribbon.
- In a homecoming, the sheep are companions to one another. They stay on the board, and may leave the
  fold again until all of them are in it.

## The rules that it keeps

A rule is first spelled out as *routes*, each with a list of what would block it. The proofs take
those routes as the meaning of "can reach". That the routes match the words above is only tested,
against a separate square-by-square walk, on generated rules and pastures.

**Proved,** for every rule and pasture, whenever the code returns an answer:

- The count is the number of squares that the sheep can reach, so each counts once, however many
  routes lead there. None of them holds a fence or a companion.
- A theory is rejected only with a pasture, and a square in it, that the theory and the true rule
  disagree about. That pasture goes in the notebook.
- A theory is accepted only if it gives the same moves as the true rule in every pasture, however
  it's worded. Such a theory fits every note.
- In a homecoming, a move is made just when the rule allows it and the flock isn't yet home. It moves
  no other sheep, and no sheep is ever on a fence, a companion or another sheep.

**Checked each time a homecoming is opened:** its solution is played move by move under the breed's
true rule, and has to end with every sheep in the fold. It's proved that no puzzle is made without
passing that check. That a solution is found is tested for the twelve breeds and a few strays, and
was run once for all 9,999.

**Only tested:**

- That judging a theory and making up a stray come to an end. A stray can take half a second or more.
- That the "shortest way" and the hints really are the shortest, and that a dead end is one.
- That every breed can be assembled from the parts that its region offers.
- Ribbons, saving, and all that the page draws and says. One test plays all twelve breeds to the end
  through the page's own controls.

## Where things are

| In site/src | |
|-|-|
| rules/ | The game, with no vars or views. Begin with parts, routes, moves and judge |
| progress.stet | What's saved |
| guide/, study/, homecoming/ | The three screens |
| play/ | The frame and the board that a study and a homecoming share |
| art/ | The SVG drawings |

Saved notes name a breed by its id, and a stray by its number. So a change to a breed's rule, or to
how strays are made up, changes the sheep that people have already studied.

The page uses Stet's look, icons, dialog, tabs, tooltips, shortcuts and undo. It leaves out
extra/sortable, since pieces are dragged to squares and not into an order, and widgets/list_keys,
since the board's arrows go in two dimensions. Parts are chosen from a tray and not from
widgets/menus, so that they stay in sight while the board shows what each one does. There are no
toasts, since each message belongs beside the board for as long as it's true.
