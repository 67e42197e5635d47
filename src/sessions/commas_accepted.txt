> terms 3 free A, or B and C
Field 13: Your Own Terms
"Your field, your terms. Now meet them."
  Pull nothing: the ship must stay.
  Pull A: the ship must come free.
  Pull B and C: the ship must come free.

 \|/ \|/ \|/ \|/ \|/ \|/ \|/
      [A]   [B]   [C]
  ╘═@════╛ ship
Rope used:    0 of 22 fathoms
Windings:     nothing
Drawn tight:  nothing

> terms 3 free A or B, C
Field 13: Your Own Terms
"Your field, your terms. Now meet them."
  Pull nothing: the ship must stay.
  Pull A: the ship must come free.
  Pull B and C: the ship must come free.

 \|/ \|/ \|/ \|/ \|/ \|/ \|/
      [A]   [B]   [C]
  ╘═@════╛ ship
Rope used:    0 of 22 fathoms
Windings:     nothing
Drawn tight:  nothing

> terms 3, free B C, or A
Field 13: Your Own Terms
"Your field, your terms. Now meet them."
  Pull nothing: the ship must stay.
  Pull A: the ship must come free.
  Pull B and C: the ship must come free.

 \|/ \|/ \|/ \|/ \|/ \|/ \|/
      [A]   [B]   [C]
  ╘═@════╛ ship
Rope used:    0 of 22 fathoms
Windings:     nothing
Drawn tight:  nothing

> terms 3 free A, B, stay A or C
Field 14: Your Own Terms
"Your field, your terms. Now meet them."
  Pull nothing: the ship must stay.
  Pull A and B: the ship must come free.
  Pull A: the ship must stay.
  Pull C: the ship must stay.

 \|/ \|/ \|/ \|/ \|/ \|/ \|/
      [A]   [B]   [C]
  ╘═@════╛ ship
Rope used:    0 of 10 fathoms
Windings:     nothing
Drawn tight:  nothing

> terms 3 free A, B, C
Field 15: Your Own Terms
"Your field, your terms. Now meet them."
  Pull nothing: the ship must stay.
  Pull A, B and C: the ship must come free.

 \|/ \|/ \|/ \|/ \|/ \|/ \|/
      [A]   [B]   [C]
  ╘═@════╛ ship
Rope used:    0 of 6 fathoms
Windings:     nothing
Drawn tight:  nothing

> A, B
 \|/ \|/ \|/ \|/ \|/ \|/ \|/
    ╭──>─────>──@
    │ [A]   [B]   [C]
  ╘═╧════╛ ship
Rope used:    3 of 6 fathoms, with 3 more to get home
Windings:     A B
Drawn tight:  A B

> pull A, B
Suppose that you tie off, and the farmer pulls A and B.
Windings:     A B
That leaves:  nothing
          ~ ~ ╘═╤════╛ ship
        @───────╯
 \|/ \|/ \|/ \|/ \|/ \|/ \|/
       .     .    [C]
The rope whispers away through the wheat. The ship comes free.

> fields
  1  The Lone Post
  2  Belt and Braces
  3  Either Will Do
  4  The Goat's Post
  5  The Gatepost
  6  The Twins
  7  A Show of Hands
  8  Two Households
  9  Crossed Teams
 10  The Last Post Standing
 11  Hair Trigger
 12  Harvest Home
 13  3 free A or BC
 14  3 free AB stay A or C
 15  3 free ABC
