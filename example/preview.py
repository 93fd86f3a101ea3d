"""A stand-in for an asset preview tool that loads every converter before it shows a window."""
import sys

import crash_reports
from converters import audio, mesh, scene
from window import Window


def open_model(path):
    return scene.convert(path) if path.endswith(".scene") else mesh.convert(path)


def open_sound(path):
    return audio.convert(path)


def on_drop(path):
    crash_reports.note(path)
    return open_sound(path) if path.endswith(".wav") else open_model(path)


def main():
    window = Window(on_drop)
    window.show()
    window.handle_events(sys.argv[1:])


if __name__ == "__main__":
    main()
