# A regular 17-gon, by Richmond's method.
given O = (0, 0)
given A = (1, 0)
given I = (0, 1/4)
circle c center O through A
line OA
line IO

# Halve the angle OIA twice, so that OIE is a quarter of it.
circle i center I through A
point K where i meets IO, lower
circle k center K through I
circle a center A through I
point L where k meets a, not I
line IL
point L2 where IL meets i, lower
circle l center L2 through I
point L3 where k meets l, not I
line IL3
point E where IL3 meets OA

# Raise a right angle on IE at I, and halve it, so that EIF is 45 degrees.
circle j center I through E
point E2 where j meets IL3, not E
circle e center E through E2
circle e2 center E2 through E
point G where e meets e2, left
line IG
point H where IG meets j, left
circle h center H through I
circle e3 center E through I
point H2 where h meets e3, not I
line IH2
point F where IH2 meets OA

# The circle on the diameter AF crosses OI at Q.
circle f center F through A
circle a2 center A through F
point U where f meets a2, upper
point V where f meets a2, lower
line UV
point M where UV meets OA
circle m center M through A
point Q where m meets IO, upper

# The circle about E through Q crosses OA below the third corner after A.
circle q center E through Q
point N where q meets OA, right
circle n center N through O
point O2 where n meets OA, not O
circle o center O through O2
circle o2 center O2 through O
point W where o meets o2, upper
line NW
point P where NW meets c, upper

claim angle OIE = 1/4 angle OIA
claim angle EIF = 45
claim angle AOP = 1080/17
