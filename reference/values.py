"""Prints the reference values that the tests hold. It needs mpmath.

It works from the definitions, in 100-digit arithmetic, and shares no method with the package.
"""
from mpmath import exp, inf, linspace, log, mp, mpf, npdf, nstr, quad

mp.dps = 100


def log_moment(rate, noise, order):
    """Returns ln E[ratio^order] for one step."""
    rate, noise, order = mpf(rate), mpf(noise), mpf(order)

    def integrand(z):
        ratio = 1 - rate + rate * exp((2 * z - 1) / (2 * noise**2))
        return npdf(z, 0, noise) * ratio**order

    breaks = linspace(-10 * noise, max(order, 2) + 10 * noise, 40)
    return log(quad(integrand, [-inf] + breaks + [inf]))


def print_curves():
    print("rate, noise, order, divergence")
    for rate, noise, order in [
        (0.01, 1.1, 1.5), (0.01, 1.1, 7.3), (0.01, 1.1, 12.7), (0.5, 0.5, 1.001),
        (0.999999, 2.0, 3.5), (1e-9, 0.8, 2.5), (1e-6, 0.2, 1.05), (1e-30, 0.085, 1.2),
        (0.2, 0.016, 1.0001), (0.2, 0.015, 1.0001), (0.004, 50.0, 900.5), (0.3, 1e4, 1e5 + 0.5),
    ]:
        divergence = log_moment(rate, noise, order) / (mpf(order) - 1)
        print(f"({rate}, {noise}, {order}, {nstr(divergence, 15)}),")


print_curves()
