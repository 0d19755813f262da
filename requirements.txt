# The old module needs no packages.
# files: legacy/nearest_path.py
