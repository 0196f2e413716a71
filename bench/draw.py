"""Draws the large tracks that the program is timed on: python3 bench/draw.py KIND [SEED]

KIND is circuit (1000 by 1000, three laps), wide (2000 by 1500, one lap) or field (600 by 600).
"""
import math
import random
import sys


def paint(rows, x, y, radius, symbol, over):
    """Paints a disc, but only the cells that have one of the symbols in `over`."""
    table = bytes.maketrans(over.encode(), symbol.encode() * len(over))
    for row in range(max(y - radius, 0), min(y + radius + 1, len(rows))):
        half = math.isqrt(radius * radius - (row - y) ** 2)
        span = slice(max(x - half, 0), x + half + 1)
        rows[row][span] = rows[row][span].translate(table)


def draw_checkpoint(rows, name, x, y, east, south, reach):
    """Draws a line across the heading, as far as the walls, and returns its entry in the lap."""
    is_column = abs(east) > abs(south)
    for sign in (1, -1):
        for i in range(reach):
            column, row = (x, y + sign * i) if is_column else (x + sign * i, y)
            if not (0 <= row < len(rows) and 0 <= column < len(rows[0])):
                break
            if rows[row][column] == ord("#"):
                break
            rows[row][column] = ord(name)
    if is_column:
        return f"{name} {'east' if east > 0 else 'west'}"
    return f"{name} {'south' if south > 0 else 'north'}"


def circuit(rng, width, height, road, laps):
    waves = [(n, size, rng.uniform(0, math.tau)) for n, size in ((3, 0.13), (5, 0.13), (7, 0.06))]
    steps = 4000
    middle = []
    for i in range(steps):
        angle = math.tau * i / steps
        out = 0.68 + sum(size * math.sin(n * angle + phase) for n, size, phase in waves)
        middle.append((round(width / 2 + (width / 2 - road) * out * math.cos(angle)),
                       round(height / 2 + (height / 2 - road) * out * math.sin(angle))))

    rows = [bytearray(b"#" * width) for _ in range(height)]
    for x, y in middle:
        paint(rows, x, y, road // 2 + road // 6, ":", "#")
    for x, y in middle:
        paint(rows, x, y, road // 2, ".", ":")
    for i in range(40):
        x, y = (part + rng.randint(-road // 2, road // 2) for part in rng.choice(middle))
        paint(rows, x, y, rng.randint(road // 6, road // 2 - 2), "~*"[i % 2], ".")

    lap = []
    for i, name in enumerate("ABCDEFGH"):
        at = (i + 1) * steps // 8 % steps
        (x, y), (before_x, before_y) = middle[at], middle[at - 20]
        lap.append(draw_checkpoint(rows, name, x, y, x - before_x, y - before_y, 2 * road))
    x, y = middle[6]
    paint(rows, x, y, 4, ".", "~*")
    rows[y][x] = ord("@")
    return rows, lap * laps


def field(rng, side):
    rows = [bytearray(b"." * side) for _ in range(side)]
    for i in range(60):
        paint(rows, rng.randrange(side), rng.randrange(side), rng.randint(8, 30), "#~*"[i % 3], ".")

    near, half, far = side // 6, side // 2, side - side // 6
    reach = rng.choice([side // 20, side // 10, side // 6])
    lap = []
    for name, x, y, east, south in (("A", far, half, 0, 1), ("B", half, far, -1, 0),
                                    ("C", near, half, 0, -1), ("D", half, near, 1, 0)):
        paint(rows, x, y, 12, ".", "#~*")
        lap.append(draw_checkpoint(rows, name, x, y, east, south, reach))
    rows[near][half + 2] = ord("@")
    return rows, lap


rng = random.Random(int(sys.argv[2]) if len(sys.argv) > 2 else 1)
rows, lap = {
    "circuit": lambda: circuit(rng, 1000, 1000, 50, 3),
    "wide": lambda: circuit(rng, 2000, 1500, 80, 1),
    "field": lambda: field(rng, 600),
}[sys.argv[1]]()
print(b"\n".join(rows).decode())
print("lap:", ", ".join(lap))
