# Anchor in the Wheat

A winding puzzle for the terminal. Moor a sky ship by carrying her anchor rope round a farmer's
fence posts, so that it holds fast, yet slips free when the posts that the farmer names are pulled.
There are twelve fields, from one post up to four of which any one must free you, and
you can add your own.

        ╭──────>───────>──╮
        │   ╭──<──╮ ╭──<──│─╮
        │   │ [A] │ │ [B] │ │      This rope holds,
        │   │     ╰─│──<──╯ │      until either post is pulled.
        │ ╭─│──<────╯       │
        │ │ ╰──>───────>────╯
      ╘═╧═╧══╛ ship

## Playing
Build it with `stet build`, and run `tmp/main` in a UTF-8 terminal. It reads and prints whole lines,
so this plays the rope above:

    printf '%s\n' 'field 3' "A B A' B'" 'pull A' moor | tmp/main

| Type | To |
|-|-|
| `n`, `s`, `e`, `w` | carry the anchor one fathom, along the north or the south side of the posts |
| `A`, `A'` | go the shortest way to wind post A clockwise, or counterclockwise |
| `pull A C` | see the windings cancel as they would if those posts were pulled |
| `moor` | carry the anchor home, and have the farmer try every term |
| `undo`, `reset` | take back a line, or the whole rope |
| `rope 20` | choose how many fathoms you have in this field |
| `hint`, `answer` | get advice, or see a shortest winning route |
| `fields`, `field 3`, `next` | list the fields, or sail to another |
| `terms 3 free A or B C stay B` | be the farmer, and set a field of your own |
| `look`, `help`, `quit` | see the terms again, list the commands, or leave |

A line can hold many moves, as in `nees`, `A B'` or `B and C`. Passing north of a post records a
winding: `A` going east and `A'` going west. Those two cancel when they're next to each other, and
the ship comes free when nothing is left.

A rope that you choose lasts until you choose another or sail to another field, and a win with it
counts like any other. It can be up to 200 fathoms, but no shorter than the bosun's route or than
what you've already laid. If you `reset` and then shorten it, `undo` brings the old route back only
if that fits.

The terms in the table make a field of three posts, where pulling A, or B and C together, must free
the ship, and pulling B must not. A field has from 1 to 4 posts, and `stay` and its groups can be
left out. Terms that no rope can meet are refused, with the reason. Otherwise the bosun has a
shortest route for them. Your fields are numbered from 13, are no part of the voyage, and last until
you quit.

A group that comes straight before `or` can't have a comma between its posts. So `free A, B or C` is
refused, since it could mean `A and B or C` or `A or B or C`. Any other comma is read as a space, so
`free A or B, C` means A, or B and C together.

## What's proved
The proofs start once your line has been read as a command. They cover what the game decides, but
only the few parts of its replies that are named here.

**Windings**
- The ship comes free exactly when the windings on the standing posts can be canceled to nothing,
  by striking out opposite neighbors in any order.
- Pulling more posts never catches a ship that was free. Drawing the rope tight before a pull makes
  no difference to what's left.
- The recorded windings are exactly the route's passes north of the posts, in order. A move such as
  `A'` adds just that winding, by a shortest way. The walk home adds none.

**Rope**
- A line of moves is accepted exactly when it stays in the field and fits the rope, and then lays
  just those moves, in order. What's laid is never longer than the rope you have.
- A field's usual rope is half as long again as the bosun's route, rounded up to an even number.
- You can choose a length of up to 200 exactly when it's enough both for the bosun's route and for
  what you've laid. It lasts until you choose another, or sail to another field, which starts with
  its usual rope.
- Choosing a length changes no route, no field, no win and nothing that's kept for `undo`.
- With the usual rope or any that you can choose, the bosun's route can be laid, and it wins.
- In every field, no route on the bosun's list that meets the terms is shorter than the one that he
  shows. That no route off his list is shorter is only tested.

**Winning**
- Mooring wins exactly when the route, with its walk home, fits the rope and meets every listed
  term. Neither laying a line nor judging a route can crash.
- The logbook keeps the shortest win in each field. A loss adds nothing to it, and no command loses
  a win or touches another field's.

**Your own fields**
- Terms that name only posts that their field has are accepted exactly when some route can meet
  them. The field then has just those terms, and the bosun has a route that wins it. Finding that
  route can't crash.
- Setting terms never changes another field or loses a win. It adds one unwon field at the end, or
  sails to the one of yours that has the same posts and terms.

**Other commands**
- `undo` takes back the last line of moves or `reset`, unless what it would bring back doesn't fit
  the rope.
- `next` goes to the next of the twelve that hasn't been won, or from your own field to the lowest
  that hasn't.
- Only moves, `undo`, `reset` and sailing to another field change what's laid. A line that's
  refused, or isn't understood, leaves the game as it was.

**Replies**
- The length in the "Rope used" line is the one that moves and mooring go by, and "Drawn tight" is
  made from the windings that are left after canceling.
- A pull ends with "The ship comes free" if she does, and "The ship stays" if she doesn't. The line
  for a term says "met" if the route meets it, and "BROKEN" if it doesn't.
- A win in one of the twelve says that the voyage is complete exactly when all twelve have been won.

**Checked as the program is built:** the bosun's route wins each of the twelve with the usual rope,
and none on his list of routes, src/hitches.txt, beats it. That list is in order of length, and has
a route for every way that a rope can behave. The proofs about his routes rest on those checks.

## What's only tested
- Reading what you type. That includes refusing terms or a length for their form or their number,
  refusing an unclear comma, skipping `and` between moves, and dropping repeated groups.
- The rest of each reply, and putting it together and printing it. That includes:
  - that `moor` says "MOORED" for a win and only for a win, how much rope it says was used or is
    lacking, and when it says that the bosun can do no better
  - the steps of canceling that `pull` shows, and what each term is said to leave
  - the logbook as `fields` shows it, the fathoms to get home, and the reason given for a refusal
  - the pictures, the hints, the names of your fields and the spelling of windings.
- That the listed terms say what the farmer says, and that the answers shown win when typed in.
- That the rest of the game doesn't crash.
- That the bosun's list has a shortest route for any terms. "The bosun can do no better" and the
  least rope that you can choose both rest on that. `stet run slow/shortest.stet` searches every
  route, in about a minute, and compares the shortest with his list. The ordinary tests try routes
  of up to 18 fathoms, and check that the list hasn't grown longer.

Tests type generated routes into each of the twelve fields, and compare the replies to `look`,
`pull` and `moor` with canceling on paper. Others compare generated terms and lengths with plain
models, and follow the rope through generated pictures.
