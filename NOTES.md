# Notes

## Open questions
- **How deep is "the supported nesting depth"?** The spec gives no number. It's 6 roots inside one
  another, and the regular 17-gon needs 4.
- **Is a claim still judged if some other step is too deep?** No. The spec says that such a
  construction is never marked wrong, so all of its claims are undecided.
- **What if a construction is shallow, but its numbers are enormous?** The spec gives no limit, but
  a few dozen steps can ask for years of arithmetic. So one calculation may do only a fixed amount
  of work, a few seconds' worth, and past that the answer is undecided.

## Rules that must always hold
1. A claim is confirmed only by exact calculation. A near miss never passes, however near it is.
2. A true claim is never marked wrong.
3. A claim that's marked wrong comes with how far it misses, and that is never zero.
4. A point that's reached in two ways is recognized as the same point, and two different points
   never are.
5. A construction that's too deep to check is undecided, and never marked wrong.
6. The checker never guesses which of two crossings the child meant.
