# Euclid's first construction: an equilateral triangle on AB.
given A = (0, 0)
given B = (1, 0)
circle c center A through B
circle d center B through A
point C where c meets d, upper
claim AB = AC
claim AC = BC
claim angle BAC = 60
