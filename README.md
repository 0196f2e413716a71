# laps

A solver for grid racing with momentum. So far it reads a drawn track and prints its par, a racing line, every cell that some perfect lap uses, and any shortcuts.
