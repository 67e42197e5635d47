> field 4
Field 4 of 12: The Goat's Post
"Either end post lets you go. The goat pulls up B daily, so that mustn't."
  Pull nothing: the ship must stay.
  Pull A: the ship must come free.
  Pull C: the ship must come free.
  Pull B: the ship must stay.

 \|/ \|/ \|/ \|/ \|/ \|/ \|/
      [A]   [B]   [C]
  ╘═@════╛ ship
Rope used:    0 of 30 fathoms
Windings:     nothing
Drawn tight:  nothing

> and
That isn't a move or a command. Type help for a list.

> And, and
That isn't a move or a command. Type help for a list.

> undo
There's nothing to undo.

> A and moor
That isn't a move or a command. Type help for a list.

> A and D
This field has no post D.

> BandC
That goes off the north edge of the field. No rope was laid.

> north and east and
 \|/ \|/ \|/ \|/ \|/ \|/ \|/
    ╭──>──@
    │ [A]   [B]   [C]
  ╘═╧════╛ ship
Rope used:    2 of 30 fathoms, with 2 more to get home
Windings:     A
Drawn tight:  A

> and w
 \|/ \|/ \|/ \|/ \|/ \|/ \|/ \|/
    ╭────>──╮
    │ @──<──╯
    │   [A]   [B]   [C]
  ╘═╧════╛ ship
Rope used:    3 of 30 fathoms, with 1 more to get home
Windings:     A A'
Drawn tight:  nothing

> undo
 \|/ \|/ \|/ \|/ \|/ \|/ \|/
    ╭──>──@
    │ [A]   [B]   [C]
  ╘═╧════╛ ship
Rope used:    2 of 30 fathoms, with 2 more to get home
Windings:     A
Drawn tight:  A

> reset
 \|/ \|/ \|/ \|/ \|/ \|/ \|/
      [A]   [B]   [C]
  ╘═@════╛ ship
Rope used:    0 of 30 fathoms
Windings:     nothing
Drawn tight:  nothing

> new
 \|/ \|/ \|/ \|/ \|/ \|/ \|/ \|/
    ╭────>──╮
    │ @──<──╯
    │   [A]   [B]   [C]
  ╘═╧════╛ ship
Rope used:    3 of 30 fathoms, with 1 more to get home
Windings:     A A'
Drawn tight:  nothing
