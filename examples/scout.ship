# A small scout that can steer every way, though its radar dish makes it lopsided.
# x is forward, y is left and z is up. A thruster's push is the force on the ship.

part hull     mass 40 at  0  0  0
part cockpit  mass 10 at  4  0  1
part engine   mass 20 at -4  0  0
part radar    mass 10 at  0  2  1

# Two big engines at the tail, and a brake on the nose.
thruster main-left    at -6  2  0  push  20  0  0
thruster main-right   at -6 -2  0  push  20  0  0
thruster brake        at  6  0  0  push -10  0  0

# Sideways jets at the nose and the tail.
thruster nose-left    at  5  1  0  push  0 -4  0
thruster nose-right   at  5 -1  0  push  0  4  0
thruster tail-left    at -5  1  0  push  0 -4  0
thruster tail-right   at -5 -1  0  push  0  4  0

# Jets above and below the nose and each wing tip.
thruster nose-top     at  5  0  1  push  0  0 -4
thruster nose-bottom  at  5  0 -1  push  0  0  4
thruster left-top     at -3  5  1  push  0  0 -4
thruster left-bottom  at -3  5 -1  push  0  0  4
thruster right-top    at -3 -5  1  push  0  0 -4
thruster right-bottom at -3 -5 -1  push  0  0  4
