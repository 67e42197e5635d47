A
B
A B
C
B C
A B C
D
A C
C D
B C D
A B C D
A D
B D
A B D
A C D
A B A' B'
B C B' C'
A B A' C' B'
A B C B' C'
C D C' D'
A B C A' C'
B C B' D' C'
B C D C' D'
A B A' D' C' B'
A B C A' C' B'
A B C B' A' C'
A B C B' D' C'
A B C D C' D'
A C A' C'
A B A' D B'
A C D C' D'
B C D B' D'
A B C A' D' C'
A B C D B' D'
B C D B' D' C'
B C D C' B' D'
A B C A' D' C' B'
A B C B' A' D' C'
A B C D B' D' C'
A B C D C' B' D'
B D B' D'
A B D B' D'
A C A' D' C'
A B A' C' B' C
A B C A' B' C'
A B C D A' D'
A B C D A' D' C'
A B C D B' A' D'
A B C D A' D' C' B'
A B C D B' A' D' C'
A B C D C' B' A' D'
A D A' D'
A B D A' D'
A C D A' D'
A B D B' A' D'
A C D A' D' C'
B C B' D' C' D
B C D B' C' D'
A B A' C' B' C D
A B C A' B' D' C'
A B C B' D' C' D
A B C D A' D' B'
A B C D B' C' D'
A B C D C' A' D'
A B D A' D' B'
A C D C' A' D'
A B A' D' C' B' D
A B C A' D' C' D
A B C D A' B' D'
A B C D A' C' D'
A B A' D C D' C' B'
A B A' D' C' B' C D
A B C B' A' D' C' D
A B C D A' B' D' C'
A B C D B' A' C' D'
A B C D C' A' D' B'
A B A' D B' D'
A B D A' B' D'
A C A' D' C' D
A C D A' C' D'
A B A' C D C' B' D'
A B C A' D' C' B' D
A B C A' D' C' D B'
A B C D A' C' B' D'
A B C D A' C' D' B'
A B C D C' A' B' D'
A B A' C' B' D' C D
A B A' D' C' B' D C
A B C A' B' D' C' D
A B C A' D B' D' C'
A B C B' D A' D' C'
A B C B' D' C' A' D
A B C D A' B' C' D'
A B C D A' D' B' C'
A B C D B' C' A' D'
A B C D B' D' A' C'
A B C' B' C D A' D'
A B C' B' D' A' C D
A B D A' D' C' B' C
A B D' A' C' B' C D
A B D' C' B' C A' D
A B D' C' B' D A' C
A B C A' C D C' B' D' C'
A B C A' D' C' B' C D C'
A B C B D B' A' D' C' B'
A B C B D' C' B' A' D B'
A B C B' A' B D' C' B' D
A B C B' A' D B D' C' B'
A B C B' D' C' B' A' B D
A B C D A' C D' C' B' C'
A B C D B' A' B C' B' D'
A B C D B' A' D' B C' B'
A B A' C A B' A' B C' B'
B C B' D B C' B' C D' C'
A B A' C A B' A' B D' C' B'
A B C B' D B C' B' C D' C'
A B A' D A B' A' B D' C' B'
A B C D C' D' A' D C D' C'
A B A' C D A B' A' B D' C' B'
A B A' D A B' A' B C D' C' B'
A B C B' A' D B C' B' C D' C'
A B C B' C' A' C D B D' C' B'
A B C B' D B C' B' A' C D' C'
A B C B' D' C' A' C D B C' B'
A B C D C' D' A' D C D' C' B'
A B C D C' D' B' A' D C D' C'
A B A' D A B' A' B D' B'
A C D C' D' A' D C D' C'
A B A' D' A C' B' A' B C D B'
A B C B' D A' B C' B' C D' C'
A B C B' D C' A' C B D' C' B'
A B C D C' B' D' A' D C D' C'
A B A' C D A C' B' A' B D' B'
A B A' C' A D' B' A' B C D B'
A B A' C' B' C D C' B C B' D'
A B A' C' D' A B' A' B C D B'
A B A' D' C D A B' A' B C' B'
A B C A' B' D B C' B' C D' C'
A B C B' C' A' D C B D' C' B'
A B C B' C' D A' C B D' C' B'
A B C B' D B A' C' B' C D' C'
A B C D C' A' D' B' D C D' C'
A B C D C' D' A' B' D C D' C'
A B C D C' D' A' D B' C D' C'
A B C A' D A B C' B' A' C D' C' B'
A B C A' D A C' B' A' B C D' C' B'
A B C D B' D' C' A' D B C D' C' B'
A B A' D A B' A' B D' C' B' C
A B C B' A' D A C' A' C D' C'
A B C D B' A' B A D' A' B' C'
A B C D B' A' C' B A D' A' B'
A B C D B' C' D' A' D C D' C'
A B C D C' D' A' D C B' D' C'
A B C' B' C A' D' C' B C B' D
A B C' B' C D A' C' B C B' D'
A B C B' A' B D A C' A' C D' C' B'
A B C D B' C' D' A' D B C D' C' B'
A B C D C' B' C D' C' A' D B D' B'
A B C B' A' D B A C' A' C D' C' B'
A B C D' C' B' C D A' C' D' B D B'
A B C A' B' D B A C' B' A' C D' C'
A B C D B' C' D' A' D C B D' C' B'
A B C B' A' D B A C' A' B' C D' C'
A B C D B' D' C' A' D C B C' D' B'
A B A' C D C' D' A B' A' B D C D' C' B'
A B C D B' A' B A C' D' A' B' D C D' C'
