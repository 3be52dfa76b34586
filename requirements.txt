# The arithmetic uses only Python's standard library.
