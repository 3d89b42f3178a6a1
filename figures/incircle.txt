# A triangle with its circumcircle, and the points where its incircle touches the sides.
points A B C
a = line B C
b = line C A
c = line A B
Γ = circle A B C
I = incenter A B C
D = foot I a
E = foot I b
F = foot I c
ω = circle D E F
allow line intersect midpoint foot circle second tangent
