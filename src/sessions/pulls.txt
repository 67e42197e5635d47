> field 4
Field 4 of 12: The Goat's Post
"Either end post lets you go. The goat pulls up B daily, so that mustn't."
  Pull nothing: the ship must stay.
  Pull A: the ship must come free.
  Pull C: the ship must come free.
  Pull B: the ship must stay.

 \|/ \|/ \|/ \|/ \|/ \|/ \|/
      [A]   [B]   [C]
  ╘═@════╛ ship
Rope used:    0 of 30 fathoms
Windings:     nothing
Drawn tight:  nothing

> A C B C' A'
 \|/ \|/ \|/ \|/ \|/ \|/ \|/ \|/ \|/ \|/
      @──<────╮       ╭──────>────╮
    ╭────>──╮ │ ╭──>──│─╮ ╭──<──╮ │
    │   [A] │ │ │ [B] │ │ │ [C] │ │
    │       ╰─│─│──>──╯ ╰─│──>──╯ │
    │         ╰─│──<──────╯       │
    │           ╰──<─────────<────╯
  ╘═╧════╛ ship
Rope used:    19 of 30 fathoms, with 1 more to get home
Windings:     A C B C' A'
Drawn tight:  A C B C' A'

> pull B
Suppose that you tie off, and the farmer pulls B.
Windings:     A C B C' A'
That leaves:  A (C C') A'
         to:  (A A')
         to:  nothing
          ~ ~ ╘═╤════╛ ship
        @───────╯
 \|/ \|/ \|/ \|/ \|/ \|/ \|/
      [A]    .    [C]
The rope whispers away through the wheat. The ship comes free.

> pull A
Suppose that you tie off, and the farmer pulls A.
Windings:     A C B C' A'
That leaves:  C B C'
 \|/ \|/ \|/ \|/ \|/ \|/ \|/ \|/ \|/
                    ╭────>────╮
            ╭──>──╮ │ ╭──<──╮ │
         .  │ [B] │ │ │ [C] │ │
            │     ╰─│─│──>──╯ │
    ╭────>──│──>────╯ │       │
    │ ╭──<──│──<──────╯       │
    │ │     ╰──<─────────<────╯
  ╘═╧═╧══╛ ship
The rope snaps taut. The ship stays.

> pull
Suppose that you tie off, and the farmer pulls nothing.
Windings:     A C B C' A'
That leaves:  A C B C' A'
 \|/ \|/ \|/ \|/ \|/ \|/ \|/ \|/ \|/ \|/
      ╭──<────╮       ╭──────>────╮
    ╭─│──>──╮ │ ╭──>──│─╮ ╭──<──╮ │
    │ │ [A] │ │ │ [B] │ │ │ [C] │ │
    │ │     ╰─│─│──>──╯ ╰─│──>──╯ │
    │ │       ╰─│──<──────╯       │
    │ │         ╰──<─────────<────╯
  ╘═╧═╧══╛ ship
The rope snaps taut. The ship stays.

> pull A and C
Suppose that you tie off, and the farmer pulls A and C.
Windings:     A C B C' A'
That leaves:  B
 \|/ \|/ \|/ \|/ \|/ \|/ \|/ \|/
            ╭──>──╮
         .  │ [B] │  .
    ╭────>──╯     │
    │ ╭──<─────<──╯
  ╘═╧═╧══╛ ship
The rope snaps taut. The ship stays.

> pull D
This field has no post D.

> pull A'
That isn't a move or a command. Type help for a list.

> look
Field 4 of 12: The Goat's Post
"Either end post lets you go. The goat pulls up B daily, so that mustn't."
  Pull nothing: the ship must stay.
  Pull A: the ship must come free.
  Pull C: the ship must come free.
  Pull B: the ship must stay.

 \|/ \|/ \|/ \|/ \|/ \|/ \|/ \|/ \|/ \|/
      @──<────╮       ╭──────>────╮
    ╭────>──╮ │ ╭──>──│─╮ ╭──<──╮ │
    │   [A] │ │ │ [B] │ │ │ [C] │ │
    │       ╰─│─│──>──╯ ╰─│──>──╯ │
    │         ╰─│──<──────╯       │
    │           ╰──<─────────<────╯
  ╘═╧════╛ ship
Rope used:    19 of 30 fathoms, with 1 more to get home
Windings:     A C B C' A'
Drawn tight:  A C B C' A'
