# Anchor in the Wheat

A winding puzzle for the terminal. Moor a sky ship by carrying her anchor rope round a farmer's
fence posts, so that it holds fast, yet slips free when the posts that the farmer names are pulled.
There are twelve fields, from one post up to four of which any one must free you.

        ╭──────>───────>──╮
        │   ╭──<──╮ ╭──<──│─╮
        │   │ [A] │ │ [B] │ │      This rope holds,
        │   │     ╰─│──<──╯ │      until either post is pulled.
        │ ╭─│──<────╯       │
        │ │ ╰──>───────>────╯
      ╘═╧═╧══╛ ship

## Playing
Build it with `stet build`, and run `tmp/main` in a UTF-8 terminal. It reads and prints whole lines,
so this plays the rope above:

    printf '%s\n' 'field 3' "A B A' B'" 'pull A' moor | tmp/main

| Type | To |
|-|-|
| `n`, `s`, `e`, `w` | carry the anchor one fathom, along the north or the south side of the posts |
| `A`, `A'` | go the shortest way to wind post A clockwise, or counterclockwise |
| `pull A C` | see the windings cancel as they would if those posts were pulled |
| `moor` | carry the anchor home, and have the farmer try every term |
| `undo`, `reset` | take back a line, or the whole rope |
| `hint`, `answer` | get advice, or see a winning route |
| `fields`, `field 3`, `next` | list the fields, or sail to another |
| `look`, `help`, `quit` | see the terms again, list the commands, or leave |

A line can hold many moves, as in `nees` or `A B'`. Passing north of a post records a winding: `A`
going east and `A'` going west. Those two cancel when they're next to each other, and the ship
comes free when nothing is left.

## What's proved
- The ship comes free exactly when the windings on the standing posts can be canceled to nothing,
  by striking out opposite neighbors in any order.
- Pulling more posts never catches a ship that was free, and drawing the rope tight before a pull
  makes no difference to what's left.
- The recorded windings are exactly the route's passes north of the posts, in order. A move such as
  `A'` adds just that winding, and the walk home adds none.
- Mooring wins exactly when the route, with its walk home, fits the rope and meets every listed
  term. The logbook holds only winning routes.
- The rope that's laid is never longer than the rope supplied, and a command that's refused leaves
  the game as it was.

**Checked as the program is built:** each field's known answer wins with the rope supplied.

**Only tested:** reading what you type and laying those moves; undo; that the listed terms say what
the farmer says; that the answers shown win when they're typed in; and all that's printed. One test
follows the rope through generated pictures, and compares it with the recorded windings. The known
answers are short, but aren't proved to be the shortest.
