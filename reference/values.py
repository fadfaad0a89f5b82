"""Prints the reference values that the tests hold. It needs mpmath, and takes some minutes.

It works from the definitions, in high precision, and shares no method with the package.
"""
from mpmath import exp, findroot, inf, linspace, log, mp, mpf, npdf, nstr, quad

mp.dps = 100


def log_moment(rate, noise, order):
    """Returns ln E[ratio^order] for one step."""
    rate, noise, order = mpf(rate), mpf(noise), mpf(order)

    def integrand(z):
        ratio = 1 - rate + rate * exp((2 * z - 1) / (2 * noise**2))
        return npdf(z, 0, noise) * ratio**order

    breaks = linspace(-10 * noise, max(order, 2) + 10 * noise, 40)
    return log(quad(integrand, [-inf] + breaks + [inf]))


def print_curves():
    print("rate, noise, order, divergence")
    for rate, noise, order in [
        (0.01, 1.1, 1.5), (0.01, 1.1, 7.3), (0.01, 1.1, 12.7), (0.5, 0.5, 1.001),
        (0.999999, 2.0, 3.5), (1e-9, 0.8, 2.5), (1e-6, 0.2, 1.05), (1e-30, 0.085, 1.2),
        (0.2, 0.016, 1.0001), (0.2, 0.015, 1.0001), (0.004, 50.0, 900.5), (0.3, 1e4, 1e5 + 0.5),
    ]:
        divergence = log_moment(rate, noise, order) / (mpf(order) - 1)
        print(f"({rate}, {noise}, {order}, {nstr(divergence, 15)}),")


def epsilon(releases, delta):
    """Minimizes the conversion formula by golden-section search over ln(order - 1)."""

    def at(log_power):
        order = 1 + exp(log_power)
        total = sum(steps * log_moment(rate, noise, order) for rate, noise, steps in releases)
        return (total - log(delta) - log(order)) / (order - 1) + log(1 - 1 / order)

    shrink = (mpf(5).sqrt() - 1) / 2
    low, high = mpf(-6), mpf(7)
    left, right = high - shrink * (high - low), low + shrink * (high - low)
    at_left, at_right = at(left), at(right)
    while high - low > 1e-8:
        if at_left < at_right:
            high, right, at_right = right, left, at_left
            left = high - shrink * (high - low)
            at_left = at(left)
        else:
            low, left, at_left = left, right, at_right
            right = low + shrink * (high - low)
            at_right = at(right)
    return at_left, 1 + exp(left)


def print_epsilons():
    print("releases, delta, epsilon, order")
    for releases, delta in [
        ([(256 / 60000, 1.1, 14063)], 1e-5), ([(0.01, 4.0, 10000)], 1e-5), ([(1.0, 1.0, 1)], 1e-5),
        ([(1e-4, 2.0, 1)], 1e-9), ([(0.5, 0.3, 100)], 0.01), ([(1e-9, 1.0, 10**18)], 1e-12),
        ([(0.01, 1.1, 1000), (1.0, 20.0, 5), (0.001, 0.7, 300)], 1e-6),
    ]:
        with mp.workdps(45):
            found, order = epsilon(releases, delta)
        print(f"({releases}, {delta}, {nstr(found, 15)}, {nstr(order, 7)}),")


def print_deltas():
    """Integrates how far one step's density exceeds exp(epsilon) times its neighbor's."""
    rate, noise, epsilon = mpf(0.3), mpf(0.8), mpf(0.2)

    def absent(z):
        return npdf(z, 0, noise)

    def present(z):
        return (1 - rate) * npdf(z, 0, noise) + rate * npdf(z, 1, noise)

    print("direction, delta")
    for name, real, neighbor in [("removing", present, absent), ("adding", absent, present)]:
        corner = findroot(lambda z: log(real(z) / neighbor(z)) - epsilon, (-3, 3), solver="anderson")
        delta = quad(lambda z: max(real(z) - exp(epsilon) * neighbor(z), 0), [-inf, corner, inf])
        print(f"({name}, {nstr(delta, 15)}),")


print_curves()
print_epsilons()
print_deltas()
