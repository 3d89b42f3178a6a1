# A cyclic quadrilateral, and the points where its opposite sides cross.
points A B C
Γ = circle A B C
D = on Γ
a = line A B
b = line B C
c = line C D
d = line D A
E = intersect a c
F = intersect b d
allow line intersect midpoint foot circle center second tangent perpendicular
