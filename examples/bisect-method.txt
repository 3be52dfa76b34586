# The school method for bisect-problem.txt.
circle c center A any radius
point P where c meets AB, nearer to B
point Q where c meets AC, nearer to C
circle d center P any radius over 1/2 PQ
circle e center Q same radius as d
point X where d meets e, farther from A
