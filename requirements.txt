# files: legacy/copper_check.py
