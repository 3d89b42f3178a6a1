# A bare triangle, and the constructions that every student knows.
points A B C
allow line intersect midpoint foot reflect circle center
