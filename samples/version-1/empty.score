# No notes, so every press is an extra.
