# Coincidences in a Triangle

A command that looks for surprising coincidences in a geometry figure, for olympiad students to prove.
