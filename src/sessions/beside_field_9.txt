> terms 4 free AC or BD stay AB or AD or BC or CD
Field 13: Your Own Terms
"Your field, your terms. Now meet them."
  Pull nothing: the ship must stay.
  Pull A and C: the ship must come free.
  Pull B and D: the ship must come free.
  Pull A and B: the ship must stay.
  Pull A and D: the ship must stay.
  Pull B and C: the ship must stay.
  Pull C and D: the ship must stay.

 \|/ \|/ \|/ \|/ \|/ \|/ \|/ \|/ \|/
      [A]   [B]   [C]   [D]
  ╘═@════╛ ship
Rope used:    0 of 46 fathoms
Windings:     nothing
Drawn tight:  nothing

> D' B' A B C D B C' B' A'
 \|/ \|/ \|/ \|/ \|/ \|/ \|/ \|/ \|/ \|/ \|/ \|/
        ╭──>───────>───────>───────>────╮
      @─│──<───────<───────<──╮         │
        │       ╭──>────╮     │         │
        │     ╭─│──<──╮ │     │ ╭──<──╮ │
        │ [A] │ │ [B] │ │ [C] │ │ [D] │ │
        ╰──<──╯ │     │ ╰──>──╯ │     │ │
                │     ╰────<────╯     │ │
                ╰──<───────<───────<──│─╯
    ╭──────>───────>───────>───────>──╯
  ╘═╧════╛ ship
Rope used:    29 of 46 fathoms, with 1 more to get home
Windings:     D' B' A B C D B C' B' A'
Drawn tight:  D' B' A B C D B C' B' A'

> moor
 \|/ \|/ \|/ \|/ \|/ \|/ \|/ \|/ \|/ \|/ \|/ \|/
        ╭──>───────>───────>───────>────╮
      ╭─│──<───────<───────<──╮         │
      │ │       ╭──>────╮     │         │
      │ │     ╭─│──<──╮ │     │ ╭──<──╮ │
      │ │ [A] │ │ [B] │ │ [C] │ │ [D] │ │
      │ ╰──<──╯ │     │ ╰──>──╯ │     │ │
      │         │     ╰────<────╯     │ │
      │         ╰──<───────<───────<──│─╯
    ╭─│────>───────>───────>───────>──╯
  ╘═╧═╧══╛ ship
The farmer tries each term.
  met    Pull nothing: the ship must stay.       Leaves D' B' A B C D B C' B' A'
  met    Pull A and C: the ship must come free.  Leaves nothing
  met    Pull B and D: the ship must come free.  Leaves nothing
  met    Pull A and B: the ship must stay.       Leaves D' C D C'
  met    Pull A and D: the ship must stay.       Leaves C B C' B'
  met    Pull B and C: the ship must stay.       Leaves D' A D A'
  met    Pull C and D: the ship must stay.       Leaves B' A B A'
MOORED, with 30 fathoms. The bosun can do no better.

> fields
  1  The Lone Post
  2  Belt and Braces
  3  Either Will Do
  4  The Goat's Post
  5  The Gatepost
  6  The Twins
  7  A Show of Hands
  8  Two Households
  9  Crossed Teams
 10  The Last Post Standing
 11  Hair Trigger
 12  Harvest Home
 13  4 free AC or BD stay AB or AD or BC or CD  moored with 30 fathoms (the bosun: 30)

> field 9
Field 9 of 12: Crossed Teams
"The oxen pull A and C, the horses B and D. Either whole team frees you."
  Pull nothing: the ship must stay.
  Pull A and C: the ship must come free.
  Pull B and D: the ship must come free.
  Pull A and B: the ship must stay.
  Pull A and D: the ship must stay.
  Pull B and C: the ship must stay.
  Pull C and D: the ship must stay.

 \|/ \|/ \|/ \|/ \|/ \|/ \|/ \|/ \|/
      [A]   [B]   [C]   [D]
  ╘═@════╛ ship
Rope used:    0 of 46 fathoms
Windings:     nothing
Drawn tight:  nothing
