class Window:
    def __init__(self, on_drop):
        self.on_drop = on_drop

    def show(self):
        print("The window is up.")

    def handle_events(self, dropped_paths):
        for path in dropped_paths:
            print(self.on_drop(path))
