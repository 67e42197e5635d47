> field 3
Field 3 of 12: Either Will Do
"I'll pull whichever post is nearer, and I'm only pulling one."
  Pull nothing: the ship must stay.
  Pull A: the ship must come free.
  Pull B: the ship must come free.

 \|/ \|/ \|/ \|/ \|/ \|/
      [A]   [B]
  ╘═@════╛ ship
Rope used:    0 of 22 fathoms
Windings:     nothing
Drawn tight:  nothing

> A
 \|/ \|/ \|/ \|/ \|/ \|/
    ╭──>──@
    │ [A]   [B]
  ╘═╧════╛ ship
Rope used:    2 of 22 fathoms, with 2 more to get home
Windings:     A
Drawn tight:  A

> terms 3 free A, B or C
A comma there could mean "and" or "or". Type the word that you mean.

> terms 3 free A, B, or C
A comma there could mean "and" or "or". Type the word that you mean.

> terms 3 free A,B OR C
A comma there could mean "and" or "or". Type the word that you mean.

> terms 4 free A or B , C or D
A comma there could mean "and" or "or". Type the word that you mean.

> terms 4 free A, B and C or D
A comma there could mean "and" or "or". Type the word that you mean.

> terms 4 free D stay A, B or C
A comma there could mean "and" or "or". Type the word that you mean.

> terms 5 free A, B or C
A comma there could mean "and" or "or". Type the word that you mean.

> terms 2 free A, B or C
A comma there could mean "and" or "or". Type the word that you mean.

> terms 3 free A, B or
Set terms like this: terms 3 free A or B C stay B

> terms three free A, B or C
Set terms like this: terms 3 free A or B C stay B

> field 13
The fields are numbered from 1 to 12.

> look
Field 3 of 12: Either Will Do
"I'll pull whichever post is nearer, and I'm only pulling one."
  Pull nothing: the ship must stay.
  Pull A: the ship must come free.
  Pull B: the ship must come free.

 \|/ \|/ \|/ \|/ \|/ \|/
    ╭──>──@
    │ [A]   [B]
  ╘═╧════╛ ship
Rope used:    2 of 22 fathoms, with 2 more to get home
Windings:     A
Drawn tight:  A
