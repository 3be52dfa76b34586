# A regular pentagon, by Ptolemy's method.
given O = (0, 0)
given A = (0, 1)
given X = (1, 0)
circle c center O through A
line OX

# M is the middle of OX.
circle x center X through O
point U where c meets x, upper
point V where c meets x, lower
line UV
point M where UV meets OX

# AN is the pentagon's side.
circle m center M through A
point N where m meets OX, left

# Step it around the circle, and arrive back at A.
circle a center A through N
point B where a meets c, left
circle b center B through A
point C where b meets c, not A
circle d center C through B
point D where d meets c, not B
circle e center D through C
point E where e meets c, not C
circle f center E through D
point F where f meets c, not D

claim F = A
claim angle ABC = 108
