> terms 4 free AB or AC or AD or BC or BD or CD stay A or B or C or D
Field 13: Your Own Terms
"Your field, your terms. Now meet them."
  Pull nothing: the ship must stay.
  Pull A and B: the ship must come free.
  Pull A and C: the ship must come free.
  Pull A and D: the ship must come free.
  Pull B and C: the ship must come free.
  Pull B and D: the ship must come free.
  Pull C and D: the ship must come free.
  Pull A: the ship must stay.
  Pull B: the ship must stay.
  Pull C: the ship must stay.
  Pull D: the ship must stay.

 \|/ \|/ \|/ \|/ \|/ \|/ \|/ \|/ \|/
      [A]   [B]   [C]   [D]
  ╘═@════╛ ship
Rope used:    0 of 88 fathoms
Windings:     nothing
Drawn tight:  nothing

> terms 4 free A or B or C or D
Field 14: Your Own Terms
"Your field, your terms. Now meet them."
  Pull nothing: the ship must stay.
  Pull A: the ship must come free.
  Pull B: the ship must come free.
  Pull C: the ship must come free.
  Pull D: the ship must come free.

 \|/ \|/ \|/ \|/ \|/ \|/ \|/ \|/ \|/
      [A]   [B]   [C]   [D]
  ╘═@════╛ ship
Rope used:    0 of 82 fathoms
Windings:     nothing
Drawn tight:  nothing

> terms 1 free A
Field 15: Your Own Terms
"Your field, your terms. Now meet them."
  Pull nothing: the ship must stay.
  Pull A: the ship must come free.

 \|/ \|/ \|/ \|/
      [A]
  ╘═@════╛ ship
Rope used:    0 of 6 fathoms
Windings:     nothing
Drawn tight:  nothing

> fields
  1  The Lone Post
  2  Belt and Braces
  3  Either Will Do
  4  The Goat's Post
  5  The Gatepost
  6  The Twins
  7  A Show of Hands
  8  Two Households
  9  Crossed Teams
 10  The Last Post Standing
 11  Hair Trigger
 12  Harvest Home
 13  4 free AB or AC or AD or BC or BD or CD stay A or B or C or D
 14  4 free A or B or C or D
 15  1 free A
