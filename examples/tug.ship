part hull mass 3 at 0 0 0
part dish mass 1 at 0 1 0                # anything after a # is a comment
thruster left  at -2  1 0 push 6 0 0
thruster right at -2 -1 0 push 6 0 0

# Where --suggest may put new thrusters, and which way they may push.
spot at 2  1 0 push back
spot at 2 -1 0 push back
spot at 3  0 0 push back
