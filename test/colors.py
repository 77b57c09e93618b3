"""How the colors on a map look to a reader."""
import math


def linear(color):
    return [c / 255 / 12.92 if c <= 10 else ((c / 255 + 0.055) / 1.055) ** 2.4 for c in color]


def oklab(color):
    """In these terms, equal distances look equally different, and 0.02 can just be seen."""
    cones = [(0.4122, 0.5363, 0.0514), (0.2119, 0.6807, 0.1074), (0.0883, 0.2817, 0.6300)]
    axes = [(0.2105, 0.7936, -0.0041), (1.9780, -2.4286, 0.4506), (0.0259, 0.7828, -0.8087)]
    seen = [dot(cone, linear(color)) ** (1 / 3) for cone in cones]
    return [dot(axis, seen) for axis in axes]


def dot(first, second):
    return sum(a * b for a, b in zip(first, second))


def contrast(*colors):
    darker, lighter = sorted(dot((0.2126, 0.7152, 0.0722), linear(color)) + 0.05 for color in colors)
    return lighter / darker


def looks_like(color):
    """Water is plainly blue and a park plainly green. A block hasn't even a hint of either."""
    _, a, b = oklab(color)
    hue, chroma = math.degrees(math.atan2(b, a)) % 360, math.hypot(a, b)
    if chroma < 0.01 or not 105 < hue < 275:
        return "block"
    if chroma > 0.04 and 120 < hue < 165:
        return "park"
    return "water" if chroma > 0.04 and 215 < hue < 260 else "something between"
