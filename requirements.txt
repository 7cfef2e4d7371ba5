# files: legacy/household_file.py
