# Bisect angle BAC. Call a point on the bisector X.
given A = (0, 0)
given B = (4, 0)
given C = (0, 4) or (1, 3) or (-4, 3)
line AB
line AC
claim angle BAX = angle CAX
