# A triangle with its altitudes and its circumcircle.
points A B C
a = line B C
b = line C A
c = line A B
Γ = circle A B C
O = center Γ
D = foot A a
E = foot B b
F = foot C c
d = line A D
e = line B E
f = line C F
H = intersect d e
allow line intersect midpoint foot reflect circle center second parallel perpendicular tangent
