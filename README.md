# Anchor in the Wheat

A winding puzzle for the terminal. Moor a sky ship by carrying her anchor rope round a farmer's
fence posts, so that it holds fast, yet slips free when the posts that the farmer names are pulled.
There are twelve fields, from one post up to four of which any one must free you.

        ╭──────>───────>──╮
        │   ╭──<──╮ ╭──<──│─╮
        │   │ [A] │ │ [B] │ │      This rope holds,
        │   │     ╰─│──<──╯ │      until either post is pulled.
        │ ╭─│──<────╯       │
        │ │ ╰──>───────>────╯
      ╘═╧═╧══╛ ship

## Playing
Build it with `stet build`, and run `tmp/main` in a UTF-8 terminal. It reads and prints whole lines,
so this plays the rope above:

    printf '%s\n' 'field 3' "A B A' B'" 'pull A' moor | tmp/main

| Type | To |
|-|-|
| `n`, `s`, `e`, `w` | carry the anchor one fathom, along the north or the south side of the posts |
| `A`, `A'` | go the shortest way to wind post A clockwise, or counterclockwise |
| `pull A C` | see the windings cancel as they would if those posts were pulled |
| `moor` | carry the anchor home, and have the farmer try every term |
| `undo`, `reset` | take back a line, or the whole rope |
| `hint`, `answer` | get advice, or see a winning route |
| `fields`, `field 3`, `next` | list the fields, or sail to another |
| `look`, `help`, `quit` | see the terms again, list the commands, or leave |

A line can hold many moves, as in `nees` or `A B'`. Passing north of a post records a winding: `A`
going east and `A'` going west. Those two cancel when they're next to each other, and the ship
comes free when nothing is left.

## What's proved
- The ship comes free exactly when the windings on the standing posts can be canceled to nothing,
  by striking out opposite neighbors in any order.
- Pulling more posts never catches a ship that was free, and drawing the rope tight before a pull
  makes no difference to what's left.
- The recorded windings are exactly the route's passes north of the posts, in order. A move such as
  `A'` adds just that winding, and no other way to it is shorter. The walk home adds none.
- A line of moves is accepted exactly when it stays in the field and fits the rope, and then lays
  just those moves, in order. So the rope that's laid is never longer than the rope supplied.
- Each field's rope is half as long again as its known answer, rounded up to an even number.
  Moves that lay that answer are accepted, and mooring then wins.
- Mooring wins exactly when the route, with its walk home, fits the rope and meets every listed
  term. Neither laying a line nor judging a route can crash.
- The logbook keeps the shortest win in each field. A loss adds nothing to it, and no command loses
  a win or touches another field's.
- `undo` takes back the last line or `reset`, and `next` goes to the next field that hasn't been
  won. Only moves, `undo`, `reset` and sailing to another field change the rope. A line that's
  refused, or isn't understood, leaves the game as it was.
- The text for a pull ends with "The ship comes free" or "The ship stays" as the first rule says.
  The line for a term says "met" or "BROKEN" by the same rule, and "Drawn tight" is made from the
  windings that are left after canceling.
- The reply to `moor` is made from the judge's verdict. After a win, it says that the voyage is
  complete exactly when every field has been won.

**Where the proofs stop:** they start from the command that a line is read as, and end at those
pieces of text.

**Checked as the program is built:** each field's known answer wins with the rope supplied.

**Only tested:** reading what you type; that the listed terms say what the farmer says; that the
answers shown win when they're typed in; spelling out windings and verdicts, putting replies
together and printing them; the pictures; and that the rest of the game doesn't crash. Tests type
generated routes into every field, and compare the replies to `look`, `pull` and `moor` with
canceling on paper. Another follows the rope through generated pictures.

The known answers are short, but needn't be the shortest. Field 9's can be beaten by two fathoms.
