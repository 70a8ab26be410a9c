# Plane geometry for the checks. A point is a complex number, and an edge is a pair of them.


def edges(loop):
    return list(zip(loop, loop[1:] + loop[:1]))


def cross(a, b):
    return (a.conjugate() * b).imag


def area(loop):
    return sum(cross(a - loop[0], b - loop[0]) for a, b in edges(loop)) / 2


def winding(point, sides):
    return sum(
        1 if a.imag < b.imag else -1
        for a, b in sides
        if (a.imag > point.imag) != (b.imag > point.imag) and cross(b - a, point - a) * (b - a).imag > 0
    )


def is_inside(point, sides):
    return winding(point, sides) % 2 == 1


def distance_to_edge(point, edge):
    start, end = edge
    share = min(max(((point - start) / (end - start)).real, 0), 1) if start != end else 0
    return abs(point - start - (end - start) * share)


def distance(first, second):
    (a, b), (c, d) = first, second
    if cross(b - a, c - a) * cross(b - a, d - a) < 0 > cross(d - c, a - c) * cross(d - c, b - c):
        return 0
    return min(distance_to_edge(*pair) for pair in [(a, second), (b, second), (c, first), (d, first)])
