# files: legacy/cutlist.py
