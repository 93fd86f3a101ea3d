import sys

opened = []
note = opened.append
sys.excepthook = lambda kind, error, trace: print(f"Crashed with {opened} open: {error}")
