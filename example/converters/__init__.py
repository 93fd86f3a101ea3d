"""One module for each kind of asset."""
