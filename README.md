# Anchor in the Wheat

A winding puzzle for the terminal. Moor a sky ship by carrying her anchor rope round a farmer's
fence posts, so that it holds fast, yet slips free when the posts that the farmer names are pulled.
There are twelve fields, from one post up to four of which any one must free you, and
you can add your own.

        ╭──────>───────>──╮
        │   ╭──<──╮ ╭──<──│─╮
        │   │ [A] │ │ [B] │ │      This rope holds,
        │   │     ╰─│──<──╯ │      until either post is pulled.
        │ ╭─│──<────╯       │
        │ │ ╰──>───────>────╯
      ╘═╧═╧══╛ ship

## Playing
Build it with `stet build`, and run `tmp/main` in a UTF-8 terminal. It reads and prints whole lines,
so this plays the rope above:

    printf '%s\n' 'field 3' "A B A' B'" 'pull A' moor | tmp/main

| Type | To |
|-|-|
| `n`, `s`, `e`, `w` | carry the anchor one fathom, along the north or the south side of the posts |
| `A`, `A'` | go the shortest way to wind post A clockwise, or counterclockwise |
| `pull A C` | see the windings cancel as they would if those posts were pulled |
| `moor` | carry the anchor home, and have the farmer try every term |
| `undo`, `reset` | take back a line, or the whole rope |
| `rope 20` | choose how many fathoms you have in this field |
| `hint`, `answer` | get advice, or see a winning route |
| `fields`, `field 3`, `next` | list the fields, or sail to another |
| `terms 3 free A or B C stay B` | be the farmer, and set a field of your own |
| `look`, `help`, `quit` | see the terms again, list the commands, or leave |

A line can hold many moves, as in `nees` or `A B'`. Passing north of a post records a winding: `A`
going east and `A'` going west. Those two cancel when they're next to each other, and the ship
comes free when nothing is left.

A rope that you choose lasts until you choose another or sail to another field, and a win with it
counts like any other. It can be up to 200 fathoms, but no shorter than the bosun's route or than
what you've already laid. If you `reset` and then shorten it, `undo` brings the old route back only
if that fits.

The terms in the table make a field of three posts, where pulling A, or B and C together, must free
the ship, and pulling B must not. A field has from 1 to 4 posts, and `stay` and its groups can be
left out. Terms that no rope can meet are refused, with the reason. Otherwise the bosun has a
shortest route for them. Your fields are numbered from 13, are no part of the voyage, and last until
you quit.

## What's proved
- The ship comes free exactly when the windings on the standing posts can be canceled to nothing,
  by striking out opposite neighbors in any order.
- Pulling more posts never catches a ship that was free, and drawing the rope tight before a pull
  makes no difference to what's left.
- The recorded windings are exactly the route's passes north of the posts, in order. A move such as
  `A'` adds just that winding, and no other way to it is shorter. The walk home adds none.
- A line of moves is accepted exactly when it stays in the field and fits the rope, and then lays
  just those moves, in order. So the rope that's laid is never longer than the rope you have.
- Each field's usual rope is half as long again as its known answer, rounded up to an even number.
  With that or any rope that you choose, moves that lay the answer are accepted, and mooring wins.
- A length of up to 200 is accepted exactly when it's at least the known answer and what's laid.
  Choosing it changes nothing else: no route, no field, no win and nothing that `undo` takes back.
  It lasts until you choose another or sail to another field, which starts with its usual rope.
- The length in the "Rope used" line is the one that moves and mooring go by.
- Mooring wins exactly when the route, with its walk home, fits the rope and meets every listed
  term. Neither laying a line nor judging a route can crash.
- Your own terms, if they name only posts that their field has, are accepted exactly when some route
  can meet them. The field then has just those terms, and the bosun's route wins it with the rope
  supplied. Finding that route can't crash.
- Setting terms never changes another field or loses a win. It adds one unwon field at the end, or
  sails to the one of yours that has the same posts and terms.
- The logbook keeps the shortest win in each field. A loss adds nothing to it, and no command loses
  a win or touches another field's.
- `undo` takes back the last line of moves or `reset`, unless what it would bring back doesn't fit
  the rope. `next` goes to the next of the twelve that hasn't been won, or from your own field to
  the lowest. Only moves, `undo`, `reset` and sailing to another field change what's laid. A line
  that's refused, or isn't understood, leaves the game as it was.
- The text for a pull ends with "The ship comes free" or "The ship stays" as the first rule says.
  The line for a term says "met" or "BROKEN" by the same rule, and "Drawn tight" is made from the
  windings that are left after canceling.
- The reply to `moor` is made from the judge's verdict. After a win in one of the twelve, it says
  that the voyage is complete exactly when all twelve have been won. In your own, it adds nothing.

**Where the proofs stop:** they start from the command that a line is read as, and end at those
pieces of text.

**Checked as the program is built:** the known answer to each of the twelve wins with the usual
rope, and the bosun's list of routes, src/hitches.txt, has one for every way that a rope can
behave. The proof about your own terms rests on that check.

**Only tested:** reading what you type, which includes refusing terms or a length for their form or
their number, and dropping repeated groups; which reason refused terms or lengths are given; how
much rope `moor` says is lacking; that the listed terms say what the farmer says; that the answers
shown win when they're typed in; spelling out windings, verdicts, hints and the names of your
fields, putting replies together and printing them; the pictures; and that the rest of the game
doesn't crash. Tests type generated routes into each of the twelve fields, and compare the replies
to `look`, `pull` and `moor` with canceling on paper. Others compare generated terms and lengths
with plain models, and follow the rope through generated pictures.

That the bosun's route for your terms is a shortest one is tested, and not proved.
`stet run slow/shortest.stet` searches every route, in about a minute, and compares the shortest
with his list. The ordinary tests try routes of up to 18 fathoms, and check that the list hasn't
grown longer.

The known answers to the twelve are short, but needn't be the shortest. Field 9's can be beaten by
two fathoms.
