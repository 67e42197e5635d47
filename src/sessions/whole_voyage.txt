> A
 \|/ \|/ \|/ \|/
    ╭──>──@
    │ [A]
  ╘═╧════╛ ship
Rope used:    2 of 6 fathoms, with 2 more to get home
Windings:     A
Drawn tight:  A

> moor
 \|/ \|/ \|/ \|/ \|/
    ╭────>──╮
    │   [A] │
    │ ╭──<──╯
  ╘═╧═╧══╛ ship
The farmer tries each term.
  met    Pull nothing: the ship must stay.  Leaves A
  met    Pull A: the ship must come free.   Leaves nothing
MOORED, with 4 fathoms. The bosun can do no better.
Type next to sail on.

> next
Field 2 of 12: Belt and Braces
"My posts are rotten. Don't you drift off unless both come out."
  Pull nothing: the ship must stay.
  Pull A and B: the ship must come free.
  Pull A: the ship must stay.
  Pull B: the ship must stay.

 \|/ \|/ \|/ \|/ \|/ \|/
      [A]   [B]
  ╘═@════╛ ship
Rope used:    0 of 10 fathoms
Windings:     nothing
Drawn tight:  nothing

> A B
 \|/ \|/ \|/ \|/ \|/ \|/
    ╭──>─────>──@
    │ [A]   [B]
  ╘═╧════╛ ship
Rope used:    3 of 10 fathoms, with 3 more to get home
Windings:     A B
Drawn tight:  A B

> moor
 \|/ \|/ \|/ \|/ \|/ \|/
    ╭────>─────>──╮
    │   [A]   [B] │
    │ ╭──<─────<──╯
  ╘═╧═╧══╛ ship
The farmer tries each term.
  met    Pull nothing: the ship must stay.       Leaves A B
  met    Pull A and B: the ship must come free.  Leaves nothing
  met    Pull A: the ship must stay.             Leaves B
  met    Pull B: the ship must stay.             Leaves A
MOORED, with 6 fathoms. The bosun can do no better.
Type next to sail on.

> next
Field 3 of 12: Either Will Do
"I'll pull whichever post is nearer, and I'm only pulling one."
  Pull nothing: the ship must stay.
  Pull A: the ship must come free.
  Pull B: the ship must come free.

 \|/ \|/ \|/ \|/ \|/ \|/
      [A]   [B]
  ╘═@════╛ ship
Rope used:    0 of 22 fathoms
Windings:     nothing
Drawn tight:  nothing

> A B A' B'
 \|/ \|/ \|/ \|/ \|/ \|/ \|/
    ╭────>───────>──╮
    │ ╭──<──╮ @──<──│─╮
    │ │ [A] │   [B] │ │
    │ │     ╰────<──╯ │
    │ ╰──>───────>────╯
  ╘═╧════╛ ship
Rope used:    12 of 22 fathoms, with 2 more to get home
Windings:     A B A' B'
Drawn tight:  A B A' B'

> moor
 \|/ \|/ \|/ \|/ \|/ \|/ \|/ \|/
    ╭──────>───────>──╮
    │   ╭──<──╮ ╭──<──│─╮
    │   │ [A] │ │ [B] │ │
    │   │     ╰─│──<──╯ │
    │ ╭─│──<────╯       │
    │ │ ╰──>───────>────╯
  ╘═╧═╧══╛ ship
The farmer tries each term.
  met    Pull nothing: the ship must stay.  Leaves A B A' B'
  met    Pull A: the ship must come free.   Leaves nothing
  met    Pull B: the ship must come free.   Leaves nothing
MOORED, with 14 fathoms. The bosun can do no better.
Type next to sail on.

> next
Field 4 of 12: The Goat's Post
"Either end post lets you go. The goat pulls up B daily, so that mustn't."
  Pull nothing: the ship must stay.
  Pull A: the ship must come free.
  Pull C: the ship must come free.
  Pull B: the ship must stay.

 \|/ \|/ \|/ \|/ \|/ \|/ \|/
      [A]   [B]   [C]
  ╘═@════╛ ship
Rope used:    0 of 30 fathoms
Windings:     nothing
Drawn tight:  nothing

> A C A' C'
 \|/ \|/ \|/ \|/ \|/ \|/ \|/ \|/ \|/
    ╭────>────╮       @──<────╮
    │ ╭──<──╮ │     ╭────>──╮ │
    │ │ [A] │ │ [B] │   [C] │ │
    │ │     │ ╰──>──╯       │ │
    │ │     ╰────<───────<──╯ │
    │ ╰──>───────>───────>────╯
  ╘═╧════╛ ship
Rope used:    17 of 30 fathoms, with 3 more to get home
Windings:     A C A' C'
Drawn tight:  A C A' C'

> moor
 \|/ \|/ \|/ \|/ \|/ \|/ \|/ \|/ \|/ \|/
    ╭──────>────╮       ╭──<────╮
    │   ╭──<──╮ │     ╭─│──>──╮ │
    │   │ [A] │ │ [B] │ │ [C] │ │
    │   │     │ ╰──>──╯ │     │ │
    │   │     ╰────<────│──<──╯ │
    │ ╭─│──<───────<────╯       │
    │ │ ╰──>───────>───────>────╯
  ╘═╧═╧══╛ ship
The farmer tries each term.
  met    Pull nothing: the ship must stay.  Leaves A C A' C'
  met    Pull A: the ship must come free.   Leaves nothing
  met    Pull C: the ship must come free.   Leaves nothing
  met    Pull B: the ship must stay.        Leaves A C A' C'
MOORED, with 20 fathoms. The bosun can do no better.
Type next to sail on.

> next
Field 5 of 12: The Gatepost
"You go when I pull the gatepost, A, and either of the others with it."
  Pull nothing: the ship must stay.
  Pull A and B: the ship must come free.
  Pull A and C: the ship must come free.
  Pull A: the ship must stay.
  Pull B and C: the ship must stay.

 \|/ \|/ \|/ \|/ \|/ \|/ \|/
      [A]   [B]   [C]
  ╘═@════╛ ship
Rope used:    0 of 24 fathoms
Windings:     nothing
Drawn tight:  nothing

> A B C B' C'
 \|/ \|/ \|/ \|/ \|/ \|/ \|/ \|/
    ╭──>─────>───────>────╮
    │     ╭──<──╮ @──<──╮ │
    │ [A] │ [B] │   [C] │ │
    │     │     ╰────<──│─╯
    │     ╰──>───────>──╯
  ╘═╧════╛ ship
Rope used:    13 of 24 fathoms, with 3 more to get home
Windings:     A B C B' C'
Drawn tight:  A B C B' C'

> moor
 \|/ \|/ \|/ \|/ \|/ \|/ \|/ \|/ \|/
    ╭────>─────>───────>────╮
    │       ╭──<──╮ ╭──<──╮ │
    │   [A] │ [B] │ │ [C] │ │
    │       │     ╰─│──<──│─╯
    │       ╰──>────│──>──╯
    │ ╭──<─────<────╯
  ╘═╧═╧══╛ ship
The farmer tries each term.
  met    Pull nothing: the ship must stay.       Leaves A B C B' C'
  met    Pull A and B: the ship must come free.  Leaves nothing
  met    Pull A and C: the ship must come free.  Leaves nothing
  met    Pull A: the ship must stay.             Leaves B C B' C'
  met    Pull B and C: the ship must stay.       Leaves A
MOORED, with 16 fathoms. The bosun can do no better.
Type next to sail on.

> next
Field 6 of 12: The Twins
"I can send you off by pulling C. The twins must pull A and B together."
  Pull nothing: the ship must stay.
  Pull C: the ship must come free.
  Pull A and B: the ship must come free.
  Pull A: the ship must stay.
  Pull B: the ship must stay.

 \|/ \|/ \|/ \|/ \|/ \|/ \|/
      [A]   [B]   [C]
  ╘═@════╛ ship
Rope used:    0 of 28 fathoms
Windings:     nothing
Drawn tight:  nothing

> A B C B' A' C'
 \|/ \|/ \|/ \|/ \|/ \|/ \|/ \|/ \|/
    ╭────>─────>───────>──╮
    │ ╭──<─────<──╮ @──<──│─╮
    │ │ [A]   [B] │   [C] │ │
    │ │           ╰────<──╯ │
    │ ╰──>─────>───────>────╯
  ╘═╧════╛ ship
Rope used:    15 of 28 fathoms, with 3 more to get home
Windings:     A B C B' A' C'
Drawn tight:  A B C B' A' C'

> moor
 \|/ \|/ \|/ \|/ \|/ \|/ \|/ \|/ \|/
    ╭──────>─────>───────>──╮
    │   ╭──<─────<──╮ ╭──<──│─╮
    │   │ [A]   [B] │ │ [C] │ │
    │   │           ╰─│──<──╯ │
    │ ╭─│──<─────<────╯       │
    │ │ ╰──>─────>───────>────╯
  ╘═╧═╧══╛ ship
The farmer tries each term.
  met    Pull nothing: the ship must stay.       Leaves A B C B' A' C'
  met    Pull C: the ship must come free.        Leaves nothing
  met    Pull A and B: the ship must come free.  Leaves nothing
  met    Pull A: the ship must stay.             Leaves B C B' C'
  met    Pull B: the ship must stay.             Leaves A C A' C'
MOORED, with 18 fathoms. The bosun can do no better.
Type next to sail on.

> next
Field 7 of 12: A Show of Hands
"Three of us farm here, with a post each. Any two can vote you off."
  Pull nothing: the ship must stay.
  Pull A and B: the ship must come free.
  Pull A and C: the ship must come free.
  Pull B and C: the ship must come free.
  Pull A: the ship must stay.
  Pull B: the ship must stay.
  Pull C: the ship must stay.

 \|/ \|/ \|/ \|/ \|/ \|/ \|/
      [A]   [B]   [C]
  ╘═@════╛ ship
Rope used:    0 of 34 fathoms
Windings:     nothing
Drawn tight:  nothing

> A B C A' B' C'
 \|/ \|/ \|/ \|/ \|/ \|/ \|/ \|/ \|/
    ╭────>───────>───────>────╮
    │ ╭──<──╮ ╭──<──╮ @──<──╮ │
    │ │ [A] │ │ [B] │   [C] │ │
    │ ╰──>──│─│──>──╯       │ │
    │       │ ╰──>───────>──╯ │
    │       ╰────<───────<────╯
  ╘═╧════╛ ship
Rope used:    19 of 34 fathoms, with 3 more to get home
Windings:     A B C A' B' C'
Drawn tight:  A B C A' B' C'

> moor
 \|/ \|/ \|/ \|/ \|/ \|/ \|/ \|/ \|/ \|/
    ╭──────>───────>───────>────╮
    │   ╭──<──╮ ╭──<──╮ ╭──<──╮ │
    │   │ [A] │ │ [B] │ │ [C] │ │
    │   ╰──>──│─│──>──╯ │     │ │
    │         │ ╰──>────│──>──╯ │
    │         ╰────<────│──<────╯
    │ ╭────<───────<────╯
  ╘═╧═╧══╛ ship
The farmer tries each term.
  met    Pull nothing: the ship must stay.       Leaves A B C A' B' C'
  met    Pull A and B: the ship must come free.  Leaves nothing
  met    Pull A and C: the ship must come free.  Leaves nothing
  met    Pull B and C: the ship must come free.  Leaves nothing
  met    Pull A: the ship must stay.             Leaves B C B' C'
  met    Pull B: the ship must stay.             Leaves A C A' C'
  met    Pull C: the ship must stay.             Leaves A B A' B'
MOORED, with 22 fathoms. The bosun can do no better.
Type next to sail on.

> next
Field 8 of 12: Two Households
"A and B are ours, C and D the miller's. It takes a post from each house."
  Pull nothing: the ship must stay.
  Pull A and C: the ship must come free.
  Pull A and D: the ship must come free.
  Pull B and C: the ship must come free.
  Pull B and D: the ship must come free.
  Pull A and B: the ship must stay.
  Pull C and D: the ship must stay.

 \|/ \|/ \|/ \|/ \|/ \|/ \|/ \|/ \|/
      [A]   [B]   [C]   [D]
  ╘═@════╛ ship
Rope used:    0 of 40 fathoms
Windings:     nothing
Drawn tight:  nothing

> A B A' D C D' C' B'
 \|/ \|/ \|/ \|/ \|/ \|/ \|/ \|/ \|/ \|/ \|/
              @──<───────<───────<────╮
    ╭────>───────>──╮                 │
    │ ╭──<──╮       │ ╭──>──╮ ╭──>──╮ │
    │ │ [A] │   [B] │ │ [C] │ │ [D] │ │
    │ │     ╰────<──╯ │     ╰─│──>──│─╯
    │ │               ╰──<────│──<──╯
    │ ╰──>───────>───────>────╯
  ╘═╧════╛ ship
Rope used:    24 of 40 fathoms, with 2 more to get home
Windings:     A B A' D C D' C' B'
Drawn tight:  A B A' D C D' C' B'

> moor
 \|/ \|/ \|/ \|/ \|/ \|/ \|/ \|/ \|/ \|/ \|/ \|/
              ╭────<───────<───────<────╮
    ╭──────>──│────>──╮                 │
    │   ╭──<──│─╮     │ ╭──>──╮ ╭──>──╮ │
    │   │ [A] │ │ [B] │ │ [C] │ │ [D] │ │
    │ ╭─│──<──╯ ╰──<──╯ │     ╰─│──>──│─╯
    │ │ │               ╰──<────│──<──╯
    │ │ ╰──>───────>───────>────╯
  ╘═╧═╧══╛ ship
The farmer tries each term.
  met    Pull nothing: the ship must stay.       Leaves A B A' D C D' C' B'
  met    Pull A and C: the ship must come free.  Leaves nothing
  met    Pull A and D: the ship must come free.  Leaves nothing
  met    Pull B and C: the ship must come free.  Leaves nothing
  met    Pull B and D: the ship must come free.  Leaves nothing
  met    Pull A and B: the ship must stay.       Leaves D C D' C'
  met    Pull C and D: the ship must stay.       Leaves A B A' B'
MOORED, with 26 fathoms. The bosun can do no better.
Type next to sail on.

> next
Field 9 of 12: Crossed Teams
"The oxen pull A and C, the horses B and D. Either whole team frees you."
  Pull nothing: the ship must stay.
  Pull A and C: the ship must come free.
  Pull B and D: the ship must come free.
  Pull A and B: the ship must stay.
  Pull A and D: the ship must stay.
  Pull B and C: the ship must stay.
  Pull C and D: the ship must stay.

 \|/ \|/ \|/ \|/ \|/ \|/ \|/ \|/ \|/
      [A]   [B]   [C]   [D]
  ╘═@════╛ ship
Rope used:    0 of 46 fathoms
Windings:     nothing
Drawn tight:  nothing

> A B C B' D' C' B' A' B D
 \|/ \|/ \|/ \|/ \|/ \|/ \|/ \|/ \|/ \|/ \|/
      ╭──<───────<───────<───────<──╮
    ╭─│──>───────>───────>──╮       │
    │ │     ╭────>────╮     │       │
    │ │     │ ╭──<──╮ │     │ ╭──>──│─@
    │ │ [A] │ │ [B] │ │ [C] │ │ [D] │
    │ ╰──>──╯ │     ╰─│──<──╯ │     │
    │         │       ╰──>────╯     │
    │         ╰──>───────>───────>──╯
  ╘═╧════╛ ship
Rope used:    25 of 46 fathoms, with 5 more to get home
Windings:     A B C B' D' C' B' A' B D
Drawn tight:  A B C B' D' C' B' A' B D

> moor
 \|/ \|/ \|/ \|/ \|/ \|/ \|/ \|/ \|/ \|/ \|/ \|/
        ╭──<───────<───────<───────<────╮
    ╭───│──>───────>───────>──╮         │
    │   │     ╭────>────╮     │         │
    │   │     │ ╭──<──╮ │     │ ╭──>──╮ │
    │   │ [A] │ │ [B] │ │ [C] │ │ [D] │ │
    │   ╰──>──╯ │     ╰─│──<──╯ │     │ │
    │           │       ╰──>────╯     │ │
    │           ╰──>───────>───────>──│─╯
    │ ╭────<───────<───────<───────<──╯
  ╘═╧═╧══╛ ship
The farmer tries each term.
  met    Pull nothing: the ship must stay.       Leaves A B C B' D' C' B' A' B D
  met    Pull A and C: the ship must come free.  Leaves nothing
  met    Pull B and D: the ship must come free.  Leaves nothing
  met    Pull A and B: the ship must stay.       Leaves C D' C' D
  met    Pull A and D: the ship must stay.       Leaves B C B' C'
  met    Pull B and C: the ship must stay.       Leaves A D' A' D
  met    Pull C and D: the ship must stay.       Leaves A B' A' B
MOORED, with 30 fathoms. The bosun can do no better.
Type next to sail on.

> next
Field 10 of 12: The Last Post Standing
"Hold while any two posts stand. One alone mustn't keep you."
  Pull nothing: the ship must stay.
  Pull A, B and C: the ship must come free.
  Pull A, B and D: the ship must come free.
  Pull A, C and D: the ship must come free.
  Pull B, C and D: the ship must come free.
  Pull A and B: the ship must stay.
  Pull A and C: the ship must stay.
  Pull A and D: the ship must stay.
  Pull B and C: the ship must stay.
  Pull B and D: the ship must stay.
  Pull C and D: the ship must stay.

 \|/ \|/ \|/ \|/ \|/ \|/ \|/ \|/ \|/
      [A]   [B]   [C]   [D]
  ╘═@════╛ ship
Rope used:    0 of 46 fathoms
Windings:     nothing
Drawn tight:  nothing

> A B C D A' B' C' D'
 \|/ \|/ \|/ \|/ \|/ \|/ \|/ \|/ \|/ \|/ \|/
    ╭────>───────>───────>───────>────╮
    │ ╭──<──╮ ╭──<──╮ ╭──<──╮ @──<──╮ │
    │ │ [A] │ │ [B] │ │ [C] │   [D] │ │
    │ ╰──>──│─│──>──╯ ╰──>──│────>──╯ │
    │       │ ╰──>───────>──╯         │
    │       ╰────<───────<───────<────╯
  ╘═╧════╛ ship
Rope used:    26 of 46 fathoms, with 4 more to get home
Windings:     A B C D A' B' C' D'
Drawn tight:  A B C D A' B' C' D'

> moor
 \|/ \|/ \|/ \|/ \|/ \|/ \|/ \|/ \|/ \|/ \|/ \|/
    ╭──────>───────>───────>───────>────╮
    │   ╭──<──╮ ╭──<──╮ ╭──<──╮ ╭──<──╮ │
    │   │ [A] │ │ [B] │ │ [C] │ │ [D] │ │
    │   ╰──>──│─│──>──╯ ╰──>──│─│──>──╯ │
    │         │ ╰──>───────>──╯ │       │
    │         ╰────<───────<────│──<────╯
    │ ╭────<───────<───────<────╯
  ╘═╧═╧══╛ ship
The farmer tries each term.
  met    Pull nothing: the ship must stay.          Leaves A B C D A' B' C' D'
  met    Pull A, B and C: the ship must come free.  Leaves nothing
  met    Pull A, B and D: the ship must come free.  Leaves nothing
  met    Pull A, C and D: the ship must come free.  Leaves nothing
  met    Pull B, C and D: the ship must come free.  Leaves nothing
  met    Pull A and B: the ship must stay.          Leaves C D C' D'
  met    Pull A and C: the ship must stay.          Leaves B D B' D'
  met    Pull A and D: the ship must stay.          Leaves B C B' C'
  met    Pull B and C: the ship must stay.          Leaves A D A' D'
  met    Pull B and D: the ship must stay.          Leaves A C A' C'
  met    Pull C and D: the ship must stay.          Leaves A B A' B'
MOORED, with 30 fathoms. The bosun can do no better.
Type next to sail on.

> next
Field 11 of 12: Hair Trigger
"Storm's coming. Any one of the three, and you're away."
  Pull nothing: the ship must stay.
  Pull A: the ship must come free.
  Pull B: the ship must come free.
  Pull C: the ship must come free.

 \|/ \|/ \|/ \|/ \|/ \|/ \|/
      [A]   [B]   [C]
  ╘═@════╛ ship
Rope used:    0 of 52 fathoms
Windings:     nothing
Drawn tight:  nothing

> A B A' C A B' A' B C' B'
 \|/ \|/ \|/ \|/ \|/ \|/ \|/ \|/ \|/ \|/ \|/ \|/
    ╭────────>───────────>──╮
    │     ╭──<───────────<──│─╮
    │ ╭───│──>────╮   @──<──│─│──────<──╮
    │ │ ╭─│──<──╮ │ ╭────>──│─│─╮ ╭──>──│─╮
    │ │ │ │ [A] │ │ │   [B] │ │ │ │ [C] │ │
    │ │ │ ╰──>──│─│─╯       │ │ ╰─│──>──╯ │
    │ │ │       ╰─│──────<──╯ │   │       │
    │ │ │         ╰──────>────╯   │       │
    │ │ ╰────>───────────>────────╯       │
    │ ╰──────<───────────<───────────<────╯
  ╘═╧════╛ ship
Rope used:    32 of 52 fathoms, with 2 more to get home
Windings:     A B A' C A B' A' B C' B'
Drawn tight:  A B A' C A B' A' B C' B'

> moor
 \|/ \|/ \|/ \|/ \|/ \|/ \|/ \|/ \|/ \|/ \|/ \|/ \|/
    ╭──────────>───────────>──╮
    │             ╭────────<──│────────<──╮
    │       ╭──<──│────────<──│─╮         │
    │   ╭───│──>──│───╮       │ │         │
    │   │ ╭─│──<──│─╮ │ ╭──>──│─│─╮ ╭──>──│─╮
    │   │ │ │ [A] │ │ │ │ [B] │ │ │ │ [C] │ │
    │ ╭─│─│─│──<──╯ ╰─│─│──<──╯ │ ╰─│──>──╯ │
    │ │ │ │ │         ╰─│──>────╯   │       │
    │ │ │ │ ╰──>────────╯           │       │
    │ │ │ ╰────>───────────>────────╯       │
    │ │ ╰──────<───────────<───────────<────╯
  ╘═╧═╧══╛ ship
The farmer tries each term.
  met    Pull nothing: the ship must stay.  Leaves A B A' C A B' A' B C' B'
  met    Pull A: the ship must come free.   Leaves nothing
  met    Pull B: the ship must come free.   Leaves nothing
  met    Pull C: the ship must come free.   Leaves nothing
MOORED, with 34 fathoms. The bosun can do no better.
Type next to sail on.

> next
Field 12 of 12: Harvest Home
"The reapers start at dawn. Whichever post they pull first, you go."
  Pull nothing: the ship must stay.
  Pull A: the ship must come free.
  Pull B: the ship must come free.
  Pull C: the ship must come free.
  Pull D: the ship must come free.

 \|/ \|/ \|/ \|/ \|/ \|/ \|/ \|/ \|/
      [A]   [B]   [C]   [D]
  ╘═@════╛ ship
Rope used:    0 of 82 fathoms
Windings:     nothing
Drawn tight:  nothing

> A B A' C D C' D' A B' A' B D C D' C' B'
 \|/ \|/ \|/ \|/ \|/ \|/ \|/ \|/ \|/ \|/ \|/ \|/ \|/ \|/ \|/ \|/ \|/
                      @──<───────────────<───────────<────────╮
    ╭────────>───────────>──╮   ╭────────>───────────>──╮     │
    │     ╭──<───────────<──│─╮ │             ╭──────>──│───╮ │
    │ ╭───│──>────╮         │ │ │     ╭──>────│─╮       │   │ │
    │ │ ╭─│──<──╮ │ ╭────>──│─│─│─╮ ╭─│──<──╮ │ │ ╭──<──│─╮ │ │
    │ │ │ │ [A] │ │ │   [B] │ │ │ │ │ │ [C] │ │ │ │ [D] │ │ │ │
    │ │ │ ╰──>──│─│─╯       │ │ │ │ │ │     ╰─│─│─│──<──╯ │ │ │
    │ │ │       ╰─│──────<──╯ │ │ ╰─│─│──>────╯ ╰─│──>────│─│─╯
    │ │ │         ╰──────>────╯ │   ╰─│──>────────│──>────╯ │
    │ │ ╰────>───────────>──────╯     ╰──<────────│──<──────╯
    │ ╰──────<───────────<───────────────<────────╯
  ╘═╧════╛ ship
Rope used:    52 of 82 fathoms, with 2 more to get home
Windings:     A B A' C D C' D' A B' A' B D C D' C' B'
Drawn tight:  A B A' C D C' D' A B' A' B D C D' C' B'

> moor
 \|/ \|/ \|/ \|/ \|/ \|/ \|/ \|/ \|/ \|/ \|/ \|/ \|/ \|/ \|/ \|/ \|/ \|/
                  ╭────────<───────────────<───────────<────────╮
    ╭──────────>──│────────>──╮   ╭────────>───────────>──╮     │
    │       ╭──<──│────────<──│─╮ │             ╭──────>──│───╮ │
    │   ╭───│──>──│───╮       │ │ │     ╭──>────│─╮       │   │ │
    │   │ ╭─│──<──│─╮ │ ╭──>──│─│─│─╮ ╭─│──<──╮ │ │ ╭──<──│─╮ │ │
    │   │ │ │ [A] │ │ │ │ [B] │ │ │ │ │ │ [C] │ │ │ │ [D] │ │ │ │
    │ ╭─│─│─│──<──╯ ╰─│─│──<──╯ │ │ │ │ │     ╰─│─│─│──<──╯ │ │ │
    │ │ │ │ │         ╰─│──>────╯ │ ╰─│─│──>────╯ ╰─│──>────│─│─╯
    │ │ │ │ ╰──>────────╯         │   ╰─│──>────────│──>────╯ │
    │ │ │ ╰────>───────────>──────╯     ╰──<────────│──<──────╯
    │ │ ╰──────<───────────<───────────────<────────╯
  ╘═╧═╧══╛ ship
The farmer tries each term.
  met    Pull nothing: the ship must stay.  Leaves A B A' C D C' D' A B' A' B D C D' C' B'
  met    Pull A: the ship must come free.   Leaves nothing
  met    Pull B: the ship must come free.   Leaves nothing
  met    Pull C: the ship must come free.   Leaves nothing
  met    Pull D: the ship must come free.   Leaves nothing
MOORED, with 54 fathoms. The bosun can do no better.
You've moored in every field, and not one farmer is cross. Well sailed!

> next
  1  The Lone Post           moored with 4 fathoms (the bosun: 4)
  2  Belt and Braces         moored with 6 fathoms (the bosun: 6)
  3  Either Will Do          moored with 14 fathoms (the bosun: 14)
  4  The Goat's Post         moored with 20 fathoms (the bosun: 20)
  5  The Gatepost            moored with 16 fathoms (the bosun: 16)
  6  The Twins               moored with 18 fathoms (the bosun: 18)
  7  A Show of Hands         moored with 22 fathoms (the bosun: 22)
  8  Two Households          moored with 26 fathoms (the bosun: 26)
  9  Crossed Teams           moored with 30 fathoms (the bosun: 30)
 10  The Last Post Standing  moored with 30 fathoms (the bosun: 30)
 11  Hair Trigger            moored with 34 fathoms (the bosun: 34)
 12  Harvest Home            moored with 54 fathoms (the bosun: 54)
You've moored in every field, and not one farmer is cross. Well sailed!
