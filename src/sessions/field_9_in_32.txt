> field 9
Field 9 of 12: Crossed Teams
"The oxen pull A and C, the horses B and D. Either whole team frees you."
  Pull nothing: the ship must stay.
  Pull A and C: the ship must come free.
  Pull B and D: the ship must come free.
  Pull A and B: the ship must stay.
  Pull A and D: the ship must stay.
  Pull B and C: the ship must stay.
  Pull C and D: the ship must stay.

 \|/ \|/ \|/ \|/ \|/ \|/ \|/ \|/ \|/
      [A]   [B]   [C]   [D]
  ╘═@════╛ ship
Rope used:    0 of 46 fathoms
Windings:     nothing
Drawn tight:  nothing

> A B D' A' C D B' C'
 \|/ \|/ \|/ \|/ \|/ \|/ \|/ \|/ \|/ \|/ \|/ \|/
    ╭────>───────>────╮ ╭────>───────>────╮
    │ ╭──<──╮ ╭──<──╮ │ │ @──<──╮ ╭──<──╮ │
    │ │ [A] │ │ [B] │ │ │   [C] │ │ [D] │ │
    │ │     │ │     │ ╰─│────>──│─│──>──╯ │
    │ ╰──>──│─│──>──│───╯       │ │       │
    │       │ ╰──>──│────────>──╯ │       │
    │       ╰────<──│────────<────╯       │
    │               ╰────────<───────<────╯
  ╘═╧════╛ ship
Rope used:    29 of 46 fathoms, with 3 more to get home
Windings:     A B D' A' C D B' C'
Drawn tight:  A B D' A' C D B' C'

> moor
 \|/ \|/ \|/ \|/ \|/ \|/ \|/ \|/ \|/ \|/ \|/ \|/ \|/
    ╭──────>───────>────╮ ╭────>───────>────╮
    │   ╭──<──╮ ╭──<──╮ │ │ ╭──<──╮ ╭──<──╮ │
    │   │ [A] │ │ [B] │ │ │ │ [C] │ │ [D] │ │
    │   │     │ │     │ ╰─│─│──>──│─│──>──╯ │
    │   ╰──>──│─│──>──│───╯ │     │ │       │
    │         │ ╰──>──│─────│──>──╯ │       │
    │         ╰────<──│─────│──<────╯       │
    │                 ╰─────│──<───────<────╯
    │ ╭────<───────<────────╯
  ╘═╧═╧══╛ ship
The farmer tries each term.
  met    Pull nothing: the ship must stay.       Leaves A B D' A' C D B' C'
  met    Pull A and C: the ship must come free.  Leaves nothing
  met    Pull B and D: the ship must come free.  Leaves nothing
  met    Pull A and B: the ship must stay.       Leaves D' C D C'
  met    Pull A and D: the ship must stay.       Leaves B C B' C'
  met    Pull B and C: the ship must stay.       Leaves A D' A' D
  met    Pull C and D: the ship must stay.       Leaves A B A' B'
MOORED, with 32 fathoms. The bosun can do it in 30.
Type next to sail on.

> fields
  1  The Lone Post
  2  Belt and Braces
  3  Either Will Do
  4  The Goat's Post
  5  The Gatepost
  6  The Twins
  7  A Show of Hands
  8  Two Households
  9  Crossed Teams           moored with 32 fathoms (the bosun: 30)
 10  The Last Post Standing
 11  Hair Trigger
 12  Harvest Home

> answer
 \|/ \|/ \|/ \|/ \|/ \|/ \|/ \|/ \|/ \|/ \|/ \|/
        ╭──<───────<───────<───────<────╮
    ╭───│──>───────>───────>──╮         │
    │   │     ╭────>────╮     │         │
    │   │     │ ╭──<──╮ │     │ ╭──>──╮ │
    │   │ [A] │ │ [B] │ │ [C] │ │ [D] │ │
    │   ╰──>──╯ │     ╰─│──<──╯ │     │ │
    │           │       ╰──>────╯     │ │
    │           ╰──>───────>───────>──│─╯
    │ ╭────<───────<───────<───────<──╯
  ╘═╧═╧══╛ ship
The bosun's route takes 30 fathoms. From the ship, wind:
A B C B' D' C' B' A' B D

> hint
There are two fat posts here, A C and B D, and either will do.
