> field 4
Field 4 of 12: The Goat's Post
"Either end post lets you go. The goat pulls up B daily, so that mustn't."
  Pull nothing: the ship must stay.
  Pull A: the ship must come free.
  Pull C: the ship must come free.
  Pull B: the ship must stay.

 \|/ \|/ \|/ \|/ \|/ \|/ \|/
      [A]   [B]   [C]
  ╘═@════╛ ship
Rope used:    0 of 30 fathoms
Windings:     nothing
Drawn tight:  nothing

> B and C
 \|/ \|/ \|/ \|/ \|/ \|/ \|/
          ╭──>─────>──@
      [A] │ [B]   [C]
    ╭──>──╯
  ╘═╧════╛ ship
Rope used:    4 of 30 fathoms, with 4 more to get home
Windings:     B C
Drawn tight:  B C

> undo
 \|/ \|/ \|/ \|/ \|/ \|/ \|/
      [A]   [B]   [C]
  ╘═@════╛ ship
Rope used:    0 of 30 fathoms
Windings:     nothing
Drawn tight:  nothing

> A, C, A' AND C'
 \|/ \|/ \|/ \|/ \|/ \|/ \|/ \|/ \|/
    ╭────>────╮       @──<────╮
    │ ╭──<──╮ │     ╭────>──╮ │
    │ │ [A] │ │ [B] │   [C] │ │
    │ │     │ ╰──>──╯       │ │
    │ │     ╰────<───────<──╯ │
    │ ╰──>───────>───────>────╯
  ╘═╧════╛ ship
Rope used:    17 of 30 fathoms, with 3 more to get home
Windings:     A C A' C'
Drawn tight:  A C A' C'

> moor
 \|/ \|/ \|/ \|/ \|/ \|/ \|/ \|/ \|/ \|/
    ╭──────>────╮       ╭──<────╮
    │   ╭──<──╮ │     ╭─│──>──╮ │
    │   │ [A] │ │ [B] │ │ [C] │ │
    │   │     │ ╰──>──╯ │     │ │
    │   │     ╰────<────│──<──╯ │
    │ ╭─│──<───────<────╯       │
    │ │ ╰──>───────>───────>────╯
  ╘═╧═╧══╛ ship
The farmer tries each term.
  met    Pull nothing: the ship must stay.  Leaves A C A' C'
  met    Pull A: the ship must come free.   Leaves nothing
  met    Pull C: the ship must come free.   Leaves nothing
  met    Pull B: the ship must stay.        Leaves A C A' C'
MOORED, with 20 fathoms. The bosun can do no better.
Type next to sail on.
