> terms 3 free A or B C stay B
Field 13: Your Own Terms
"Your field, your terms. Now meet them."
  Pull nothing: the ship must stay.
  Pull A: the ship must come free.
  Pull B and C: the ship must come free.
  Pull B: the ship must stay.

 \|/ \|/ \|/ \|/ \|/ \|/ \|/
      [A]   [B]   [C]
  ╘═@════╛ ship
Rope used:    0 of 28 fathoms
Windings:     nothing
Drawn tight:  nothing

> rope 45
 \|/ \|/ \|/ \|/ \|/ \|/ \|/
      [A]   [B]   [C]
  ╘═@════╛ ship
Rope used:    0 of 45 fathoms
Windings:     nothing
Drawn tight:  nothing

> A B C A' C' B' A B C A' C' B'
 \|/ \|/ \|/ \|/ \|/ \|/ \|/ \|/ \|/ \|/ \|/ \|/
        ╭────>───────────>─────>──────╮
    ╭───│────>───────────>─────>──╮   │
    │   │ ╭──<──────╮ @──<─────<──│───│─╮
    │ ╭─│─│──<──╮ ╭─│────<─────<──│─╮ │ │
    │ │ │ │ [A] │ │ │   [B]   [C] │ │ │ │
    │ │ ╰─│──<──│─╯ ╰────<─────<──│─│─╯ │
    │ │   │     ╰────────<─────<──╯ │   │
    │ ╰───│──>───────────>─────>────╯   │
    │     ╰──>───────────>─────>────────╯
  ╘═╧════╛ ship
Rope used:    34 of 45 fathoms, with 2 more to get home
Windings:     A B C A' C' B' A B C A' C' B'
Drawn tight:  A B C A' C' B' A B C A' C' B'

> moor
 \|/ \|/ \|/ \|/ \|/ \|/ \|/ \|/ \|/ \|/ \|/ \|/
    ╭──────────>───────────>─────>──╮
    │     ╭────>───────────>─────>──│───╮
    │     │ ╭──<──────╮ ╭──<─────<──│───│─╮
    │   ╭─│─│──<──╮ ╭─│─│──<─────<──│─╮ │ │
    │   │ │ │ [A] │ │ │ │ [B]   [C] │ │ │ │
    │   │ ╰─│──<──│─╯ ╰─│──<─────<──│─│─╯ │
    │   │   │     ╰─────│──<─────<──╯ │   │
    │ ╭─│───│──<────────╯             │   │
    │ │ ╰───│──>───────────>─────>────╯   │
    │ │     ╰──>───────────>─────>────────╯
  ╘═╧═╧══╛ ship
The farmer tries each term.
  met    Pull nothing: the ship must stay.       Leaves A B C A' C' B' A B C A' C' B'
  met    Pull A: the ship must come free.        Leaves nothing
  met    Pull B and C: the ship must come free.  Leaves nothing
  met    Pull B: the ship must stay.             Leaves A C A' C' A C A' C'
MOORED, with 36 fathoms. The bosun can do it in 18.

> terms 3 free C B or A stay B
Field 13: Your Own Terms
"Your field, your terms. Now meet them."
  Pull nothing: the ship must stay.
  Pull A: the ship must come free.
  Pull B and C: the ship must come free.
  Pull B: the ship must stay.

 \|/ \|/ \|/ \|/ \|/ \|/ \|/ \|/ \|/ \|/ \|/ \|/
        ╭────>───────────>─────>──────╮
    ╭───│────>───────────>─────>──╮   │
    │   │ ╭──<──────╮ @──<─────<──│───│─╮
    │ ╭─│─│──<──╮ ╭─│────<─────<──│─╮ │ │
    │ │ │ │ [A] │ │ │   [B]   [C] │ │ │ │
    │ │ ╰─│──<──│─╯ ╰────<─────<──│─│─╯ │
    │ │   │     ╰────────<─────<──╯ │   │
    │ ╰───│──>───────────>─────>────╯   │
    │     ╰──>───────────>─────>────────╯
  ╘═╧════╛ ship
Rope used:    34 of 45 fathoms, with 2 more to get home
Windings:     A B C A' C' B' A B C A' C' B'
Drawn tight:  A B C A' C' B' A B C A' C' B'

> field 2
Field 2 of 12: Belt and Braces
"My posts are rotten. Don't you drift off unless both come out."
  Pull nothing: the ship must stay.
  Pull A and B: the ship must come free.
  Pull A: the ship must stay.
  Pull B: the ship must stay.

 \|/ \|/ \|/ \|/ \|/ \|/
      [A]   [B]
  ╘═@════╛ ship
Rope used:    0 of 10 fathoms
Windings:     nothing
Drawn tight:  nothing

> field 13
Field 13: Your Own Terms
"Your field, your terms. Now meet them."
  Pull nothing: the ship must stay.
  Pull A: the ship must come free.
  Pull B and C: the ship must come free.
  Pull B: the ship must stay.

 \|/ \|/ \|/ \|/ \|/ \|/ \|/
      [A]   [B]   [C]
  ╘═@════╛ ship
Rope used:    0 of 28 fathoms
Windings:     nothing
Drawn tight:  nothing

> fields
  1  The Lone Post
  2  Belt and Braces
  3  Either Will Do
  4  The Goat's Post
  5  The Gatepost
  6  The Twins
  7  A Show of Hands
  8  Two Households
  9  Crossed Teams
 10  The Last Post Standing
 11  Hair Trigger
 12  Harvest Home
 13  3 free A or BC stay B   moored with 36 fathoms (the bosun: 18)
