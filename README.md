# laps

A solver for grid racing with momentum. So far it reads a drawn track and prints its par.
