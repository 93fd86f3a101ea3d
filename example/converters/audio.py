import wave


def convert(path):
    with wave.open(path) as sound:
        return f"{sound.getnframes()} frames"
