> field 3
Field 3 of 12: Either Will Do
"I'll pull whichever post is nearer, and I'm only pulling one."
  Pull nothing: the ship must stay.
  Pull A: the ship must come free.
  Pull B: the ship must come free.

 \|/ \|/ \|/ \|/ \|/ \|/
      [A]   [B]
  ╘═@════╛ ship
Rope used:    0 of 22 fathoms
Windings:     nothing
Drawn tight:  nothing

> A
 \|/ \|/ \|/ \|/ \|/ \|/
    ╭──>──@
    │ [A]   [B]
  ╘═╧════╛ ship
Rope used:    2 of 22 fathoms, with 2 more to get home
Windings:     A
Drawn tight:  A

> terms
Set terms like this: terms 3 free A or B C stay B

> terms 3 stay A
Set terms like this: terms 3 free A or B C stay B

> terms 3 free A or
Set terms like this: terms 3 free A or B C stay B

> terms 3 free nothing
Set terms like this: terms 3 free A or B C stay B

> terms 3 free A'
Set terms like this: terms 3 free A or B C stay B

> terms 5 free A
A field has from 1 to 4 posts.

> terms 0 free A
A field has from 1 to 4 posts.

> terms 2 free D or C
That field would have no post C.

> terms 2 free A stay A or B A
No rope holds once every post is pulled.

> terms 4 free C D or B or A stay A C or B D or B
No rope can meet both of these terms:
  Pull B: the ship must come free.
  Pull B and D: the ship must stay.

> terms 2 free A stay A
No rope can meet both of these terms:
  Pull A: the ship must come free.
  Pull A: the ship must stay.

> field 13
The fields are numbered from 1 to 12.

> look
Field 3 of 12: Either Will Do
"I'll pull whichever post is nearer, and I'm only pulling one."
  Pull nothing: the ship must stay.
  Pull A: the ship must come free.
  Pull B: the ship must come free.

 \|/ \|/ \|/ \|/ \|/ \|/
    ╭──>──@
    │ [A]   [B]
  ╘═╧════╛ ship
Rope used:    2 of 22 fathoms, with 2 more to get home
Windings:     A
Drawn tight:  A
