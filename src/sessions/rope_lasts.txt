> field 5
Field 5 of 12: The Gatepost
"You go when I pull the gatepost, A, and either of the others with it."
  Pull nothing: the ship must stay.
  Pull A and B: the ship must come free.
  Pull A and C: the ship must come free.
  Pull A: the ship must stay.
  Pull B and C: the ship must stay.

 \|/ \|/ \|/ \|/ \|/ \|/ \|/
      [A]   [B]   [C]
  ╘═@════╛ ship
Rope used:    0 of 24 fathoms
Windings:     nothing
Drawn tight:  nothing

> A B
 \|/ \|/ \|/ \|/ \|/ \|/ \|/
    ╭──>─────>──@
    │ [A]   [B]   [C]
  ╘═╧════╛ ship
Rope used:    3 of 24 fathoms, with 3 more to get home
Windings:     A B
Drawn tight:  A B

> rope 40
 \|/ \|/ \|/ \|/ \|/ \|/ \|/
    ╭──>─────>──@
    │ [A]   [B]   [C]
  ╘═╧════╛ ship
Rope used:    3 of 40 fathoms, with 3 more to get home
Windings:     A B
Drawn tight:  A B

> undo
 \|/ \|/ \|/ \|/ \|/ \|/ \|/
      [A]   [B]   [C]
  ╘═@════╛ ship
Rope used:    0 of 40 fathoms
Windings:     nothing
Drawn tight:  nothing

> undo
There's nothing to undo.

> A B C
 \|/ \|/ \|/ \|/ \|/ \|/ \|/
    ╭──>─────>─────>──@
    │ [A]   [B]   [C]
  ╘═╧════╛ ship
Rope used:    4 of 40 fathoms, with 4 more to get home
Windings:     A B C
Drawn tight:  A B C

> reset
 \|/ \|/ \|/ \|/ \|/ \|/ \|/
      [A]   [B]   [C]
  ╘═@════╛ ship
Rope used:    0 of 40 fathoms
Windings:     nothing
Drawn tight:  nothing

> undo
 \|/ \|/ \|/ \|/ \|/ \|/ \|/
    ╭──>─────>─────>──@
    │ [A]   [B]   [C]
  ╘═╧════╛ ship
Rope used:    4 of 40 fathoms, with 4 more to get home
Windings:     A B C
Drawn tight:  A B C

> field 5
Field 5 of 12: The Gatepost
"You go when I pull the gatepost, A, and either of the others with it."
  Pull nothing: the ship must stay.
  Pull A and B: the ship must come free.
  Pull A and C: the ship must come free.
  Pull A: the ship must stay.
  Pull B and C: the ship must stay.

 \|/ \|/ \|/ \|/ \|/ \|/ \|/
    ╭──>─────>─────>──@
    │ [A]   [B]   [C]
  ╘═╧════╛ ship
Rope used:    4 of 40 fathoms, with 4 more to get home
Windings:     A B C
Drawn tight:  A B C

> look
Field 5 of 12: The Gatepost
"You go when I pull the gatepost, A, and either of the others with it."
  Pull nothing: the ship must stay.
  Pull A and B: the ship must come free.
  Pull A and C: the ship must come free.
  Pull A: the ship must stay.
  Pull B and C: the ship must stay.

 \|/ \|/ \|/ \|/ \|/ \|/ \|/
    ╭──>─────>─────>──@
    │ [A]   [B]   [C]
  ╘═╧════╛ ship
Rope used:    4 of 40 fathoms, with 4 more to get home
Windings:     A B C
Drawn tight:  A B C

> field 6
Field 6 of 12: The Twins
"I can send you off by pulling C. The twins must pull A and B together."
  Pull nothing: the ship must stay.
  Pull C: the ship must come free.
  Pull A and B: the ship must come free.
  Pull A: the ship must stay.
  Pull B: the ship must stay.

 \|/ \|/ \|/ \|/ \|/ \|/ \|/
      [A]   [B]   [C]
  ╘═@════╛ ship
Rope used:    0 of 28 fathoms
Windings:     nothing
Drawn tight:  nothing

> field 5
Field 5 of 12: The Gatepost
"You go when I pull the gatepost, A, and either of the others with it."
  Pull nothing: the ship must stay.
  Pull A and B: the ship must come free.
  Pull A and C: the ship must come free.
  Pull A: the ship must stay.
  Pull B and C: the ship must stay.

 \|/ \|/ \|/ \|/ \|/ \|/ \|/
      [A]   [B]   [C]
  ╘═@════╛ ship
Rope used:    0 of 24 fathoms
Windings:     nothing
Drawn tight:  nothing
