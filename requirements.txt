# The arithmetic uses only Python's standard library.
# files: src/surds
