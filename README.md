# Anchor in the Wheat

This is a winding puzzle for the terminal. Your sky ship has dragged her anchor through a wheat
field, and you moor her by carrying the rope round the farmer's fence posts and back. The farmer
sets the terms: the rope must hold fast, yet slip free when certain posts are pulled.

        ╭──────>───────>──╮
        │   ╭──<──╮ ╭──<──│─╮
        │   │ [A] │ │ [B] │ │      This rope holds,
        │   │     ╰─│──<──╯ │      until either post is pulled.
        │ ╭─│──<────╯       │
        │ │ ╰──>───────>────╯
      ╘═╧═╧══╛ ship

The voyage has twelve fields, of one to four posts, and you can add your own. The bosun is the
ship's rope expert. He knows a shortest winning route for every field, and helps if you ask.

## How to play
The posts stand in a row from west to east, and the ship lies south of them. You carry the anchor a
step at a time, and each step takes one fathom of rope.

Each time that you pass north of a post, the game records a **winding**. Passing post A going east
is the clockwise winding `A`, and going west is the counterclockwise `A'`. Those two cancel, but
only when they're next to each other. Pulling a post takes its windings away, and the ship comes
free if the rest then cancel to nothing. You win a field by mooring with a route that fits your rope
and meets every term.

Build the game with `stet build`, and run `tmp/main` in a UTF-8 terminal. It reads and prints whole
lines, so this command plays the rope in the picture:

    printf '%s\n' 'field 3' "A B A' B'" 'pull A' moor | tmp/main

After the opening, it prints these replies, which are cut down here to the lines that matter. First,
`field 3` gives the terms:

    Field 3 of 12: Either Will Do
    "I'll pull whichever post is nearer, and I'm only pulling one."
      Pull nothing: the ship must stay.
      Pull A: the ship must come free.
      Pull B: the ship must come free.

`A B A' B'` lays four windings. No two neighbors cancel, so the rope holds:

    Rope used:    12 of 22 fathoms, with 2 more to get home
    Windings:     A B A' B'
    Drawn tight:  A B A' B'

`pull A` shows that without post A, the other two would cancel:

    That leaves:  (B B')
             to:  nothing
    The rope whispers away through the wheat. The ship comes free.

`moor` takes the anchor home, and wins:

    The farmer tries each term.
      met    Pull nothing: the ship must stay.  Leaves A B A' B'
      met    Pull A: the ship must come free.   Leaves nothing
      met    Pull B: the ship must come free.   Leaves nothing
    MOORED, with 14 fathoms. The bosun can do no better.

| Type | To |
|-|-|
| `n`, `s`, `e`, `w` | carry the anchor one fathom, along the north or the south side of the posts |
| `A`, `A'` | go the shortest way to make that winding |
| `pull A C` | see the windings cancel as they would if those posts were pulled |
| `moor` | carry the anchor home, and have the farmer try every term |
| `undo`, `reset` | take back a line, or the whole rope |
| `hint`, `answer` | get the bosun's advice, or see his route |
| `fields` | see the logbook, which lists the fields and your shortest win in each |
| `field 3`, `next` | sail to that field, or to the next that you haven't won |
| `rope 20` | choose how many fathoms you have in this field |
| `terms 3 free A or B C stay B` | be the farmer, and set a field of your own |
| `look`, `help`, `quit` | see the terms again, list the commands, or leave |

A line can hold many moves, as in `nees`, `A B'` or `B and C`, and it's laid whole or not at all.
`pull` and `moor` leave the rope and the posts as they were, so you can try them at any time.

## The fine print
**Ropes.** A field's usual rope is half as long again as the bosun's route, rounded up to an even
number. You can choose any length up to 200 fathoms that's no shorter than his route, or than what
you've laid. It lasts until you choose another or sail to another field, and a win with it counts
like any other. If you `reset` and then shorten the rope, `undo` brings the old route back only if
that fits.

**Terms.** `terms` takes a number of posts from 1 to 4, then `free` and its groups of posts, and
then, if you like, `stay` and its groups. `or` separates the groups. So the terms in the table make
a field of three posts, where pulling A, or B and C together, must free the ship, and pulling B must
not. Terms that no rope can meet are refused, with the reason. Your fields are numbered from 13, are
no part of the voyage, and last until you quit.

**Commas.** A group that comes straight before `or` can't have a comma between its posts. So
`free A, B or C` is refused, since it could mean `A and B or C` or `A or B or C`. Any other comma is
read as a space, so `free A or B, C` means A, or B and C together.

NOTES.md has the rest of the rules.

## What's proved
`stet prove` proves these for every input. The proofs start once your line has been read as a
command, and cover only the parts of the replies that are named here.

- **Coming free.** The ship comes free exactly when the windings on the standing posts can be
  canceled to nothing, in any order. Pulling more posts never catches her again, and drawing the
  rope tight before a pull makes no difference.
- **Moves.** A line of moves is accepted exactly when it stays in the field and fits the rope, and
  then lays just those moves. The recorded windings are the route's passes north of the posts, in
  order. A move such as `A'` adds just that winding, by a shortest way, and the walk home adds none.
- **Ropes.** The usual rope, the lengths that you can choose and how long they last are as the fine
  print says. What's laid never exceeds the rope, and choosing a length changes nothing else.
- **Winning.** Mooring wins exactly when the route, with its walk home, fits the rope and meets
  every listed term. The logbook keeps just the shortest win in each field, and never loses one.
- **The bosun.** His route can be laid, and wins, with the usual rope or any that you can choose. No
  route on his list, src/hitches.txt, meets the terms with less rope.
- **Your own fields.** Terms that name only their field's posts are accepted exactly when some route
  can meet them. They add one unwon field with just those terms, or sail to the one of yours that
  has the same posts and terms. They change no other field.
- **Other commands.** `undo` takes back the last line of moves or `reset`, if the result fits the
  rope. `next` goes to the next of the twelve that's unwon, or from your own field to the lowest.
  Only moves, `undo`, `reset` and sailing change what's laid, and a refused line changes nothing.
- **Replies.** "Rope used" gives the real lengths, and "Drawn tight" is made from the windings left
  after canceling. A pull says truly whether the ship comes free, and a term's line whether it's met
  or BROKEN. A win in one of the twelve says that the voyage is complete exactly when it is.
- **Crashes.** Laying a line, judging a route and finding the bosun's route can't crash.

The proofs about the bosun rest on checks that run as the program is built. His route has to win
each of the twelve, and none on his list may beat it. That list has to be in order of length, stay
within 58 fathoms, and have a route for every way that a rope can behave.

## What's only tested
`stet test --scripts` runs the tests. They compare generated routes with canceling on paper, compare
generated terms and lengths with plain models, follow the rope through generated pictures, and
replay the games in src/sessions. These things are tested, and not proved:

- Your line is read correctly. That includes refusing terms or a length for their form or their
  number, refusing an unclear comma, skipping `and` between moves, and dropping repeated groups.
- The rest of each reply is right, and is put together and printed correctly. That includes:
  - that `moor` says "MOORED" for a win and only for a win, how much rope it says was used or is
    lacking, and when it says that the bosun can do no better
  - the steps of canceling that `pull` shows, and what each term is said to leave
  - the logbook as `fields` shows it, the fathoms to get home, and the reason given for a refusal
  - the pictures, the hints, the names of your fields and the spelling of windings.
- The listed terms say what the farmer says, and the answers that are shown win when typed in.
- The rest of the game doesn't crash.
- No route off the bosun's list is shorter than his. "The bosun can do no better" and the least rope
  that you can choose both rest on that. `stet run slow/shortest.stet` searches every route, in
  about a minute. The ordinary tests try routes of up to 18 fathoms, and check that the routes on
  his list haven't grown longer.
