> terms 3 free C B or A or BC stay B
Field 13: Your Own Terms
"Your field, your terms. Now meet them."
  Pull nothing: the ship must stay.
  Pull B and C: the ship must come free.
  Pull A: the ship must come free.
  Pull B: the ship must stay.

 \|/ \|/ \|/ \|/ \|/ \|/ \|/
      [A]   [B]   [C]
  ╘═@════╛ ship
Rope used:    0 of 28 fathoms
Windings:     nothing
Drawn tight:  nothing

> A B
 \|/ \|/ \|/ \|/ \|/ \|/ \|/
    ╭──>─────>──@
    │ [A]   [B]   [C]
  ╘═╧════╛ ship
Rope used:    3 of 28 fathoms, with 3 more to get home
Windings:     A B
Drawn tight:  A B

> terms 3 free a or b, c stay b
Field 13: Your Own Terms
"Your field, your terms. Now meet them."
  Pull nothing: the ship must stay.
  Pull B and C: the ship must come free.
  Pull A: the ship must come free.
  Pull B: the ship must stay.

 \|/ \|/ \|/ \|/ \|/ \|/ \|/
    ╭──>─────>──@
    │ [A]   [B]   [C]
  ╘═╧════╛ ship
Rope used:    3 of 28 fathoms, with 3 more to get home
Windings:     A B
Drawn tight:  A B

> terms 4 free BC or A stay B
Field 14: Your Own Terms
"Your field, your terms. Now meet them."
  Pull nothing: the ship must stay.
  Pull B and C: the ship must come free.
  Pull A: the ship must come free.
  Pull B: the ship must stay.

 \|/ \|/ \|/ \|/ \|/ \|/ \|/ \|/ \|/
      [A]   [B]   [C]   [D]
  ╘═@════╛ ship
Rope used:    0 of 28 fathoms
Windings:     nothing
Drawn tight:  nothing

> field 15
The fields are numbered from 1 to 14.

> field 13
Field 13: Your Own Terms
"Your field, your terms. Now meet them."
  Pull nothing: the ship must stay.
  Pull B and C: the ship must come free.
  Pull A: the ship must come free.
  Pull B: the ship must stay.

 \|/ \|/ \|/ \|/ \|/ \|/ \|/
      [A]   [B]   [C]
  ╘═@════╛ ship
Rope used:    0 of 28 fathoms
Windings:     nothing
Drawn tight:  nothing

> fields
  1  The Lone Post
  2  Belt and Braces
  3  Either Will Do
  4  The Goat's Post
  5  The Gatepost
  6  The Twins
  7  A Show of Hands
  8  Two Households
  9  Crossed Teams
 10  The Last Post Standing
 11  Hair Trigger
 12  Harvest Home
 13  3 free BC or A stay B
 14  4 free BC or A stay B
