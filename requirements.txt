# files: legacy/repricing.py
