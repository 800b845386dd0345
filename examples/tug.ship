part hull mass 3 at 0 0 0
part dish mass 1 at 0 1 0                # anything after a # is a comment
thruster left  at -2  1 0 push 6 0 0
thruster right at -2 -1 0 push 6 0 0
