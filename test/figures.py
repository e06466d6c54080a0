"""A plain version of a patch's figures, in exact and 28-digit arithmetic."""
import math
from decimal import Decimal
from fractions import Fraction

from meshes import normal


def decimal(fraction):
    return Decimal(fraction.numerator) / fraction.denominator


def measure(corners):
    """Returns a face's area, centroid and unit normal."""
    a, b, c = [[Fraction(x) for x in corner] for corner in corners]
    product = normal(a, b, c)
    length = decimal(sum(x * x for x in product)).sqrt()
    centroid = [decimal(sum(xs) / 3) for xs in zip(a, b, c)]
    return length / 2, centroid, [decimal(x) / (length or 1) for x in product]


def check_figures(written, measures, corners):
    area = sum(face[0] for face in measures)
    shares = [face[0] / area for face in measures] if area else [1]
    columns = zip(*[centroid + direction for _, centroid, direction in measures])
    means = [sum(share * x for share, x in zip(shares, column)) for column in columns]
    scales = [area] + [decimal(Fraction(max(map(abs, xs)))) for xs in zip(*corners)] + [1, 1, 1]
    for text, figure, scale in zip(written, [area] + means, scales, strict=True):
        if float(figure) == math.inf:
            assert text == "inf"
        else:
            assert abs(Decimal(text) - figure) <= scale * Decimal(2e-14) + Decimal(5e-324), text
