# The old code needs only Python's standard library.
# files: legacy/curvfile.py
