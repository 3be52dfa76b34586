# Dürer's pentagon, drawn without changing the compass. Its sides are equal, and it looks regular.
given A = (0, 0)
given B = (1, 0)
circle a center A through B
circle b center B through A
point F where a meets b, upper
point G where a meets b, lower
line FG
circle g center G through A
point H where g meets FG, upper
point I where g meets a, not B
point J where g meets b, not A
line IH
line JH
point C where IH meets b, upper
point E where JH meets a, upper
circle c center C through B
point D where c meets FG, upper

claim DE = AB
claim angle ABC = 108
