# Four points and a ruler. Nearly everything coincides.
points A B C D
allow line intersect
