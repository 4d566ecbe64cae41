"""Draws random jobs and price lists."""

from decimal import Decimal

from .sheets import Job, Listing, Order, PriceList, Row


def random_job(rng, materials, order_rows, offcut_rows, most_pieces, most_bars):
    names = [f"steel, {size} x {size}" for size in range(materials)]
    step = rng.choice([Decimal("0.01"), 1, 250])

    def length(longest):
        return Decimal(step * rng.randint(max(int(50 / step), 1), int(longest / step)))

    orders = [
        Order(rng.choice(names), length(4500), rng.randint(0, most_pieces), f"part {at}")
        for at in range(order_rows)
    ]
    rack = [Row(name, "bar", Decimal(size), rng.randint(0, most_bars)) for name in names for size in (4000, 6000)]
    rack += [Row(rng.choice(names), "offcut", length(3000), rng.randint(1, 2)) for _ in range(offcut_rows)]
    return Job(orders, rack, rng.choice([0, 3, Decimal("3.25")]), rng.choice([1, 300, 1000]))


def crowded_job(rng):
    """Many orders share a few lengths, and there isn't enough stock for them all."""
    names, lengths = ["oak", "Oak"], [Decimal(rng.randint(2, 18) * 50) for _ in range(3)]
    orders = [Order(rng.choice(names), rng.choice(lengths), rng.randint(0, 5), f"part {at}") for at in range(14)]
    rack = [
        Row(rng.choice(names), rng.choice(["bar", "offcut"]), Decimal(rng.randint(1, 4) * 500), rng.randint(0, 3))
        for _ in range(6)
    ]
    return Job(orders, rack, rng.choice([0, 3, 50]), rng.choice([50, 300]))


def extreme_job(rng):
    """Lengths and counts are at the limits or anywhere between, names are awkward, and one order has no label."""
    names = ['2" x 4", planed', "Fichte 40×40", "SHORT", "UPDATED RACK"]

    def length():
        return Decimal(rng.choice([1, 10**8, int(10 ** rng.uniform(0, 8)), int(10 ** rng.uniform(0, 8))])) / 100

    def count():
        return rng.choice([0, 1, 2, 10**9, int(10 ** rng.uniform(0, 9))])

    labels = ["", *(f'"Tür", no. {at}' for at in range(9))]
    orders = [Order(rng.choice(names), length(), count(), label) for label in labels]
    rack = [Row(rng.choice(names), rng.choice(["bar", "offcut"]), length(), count()) for _ in range(10)]
    return Job(orders, rack, rng.choice([0, 3, length()]), length())


def with_prices(rng, job, rows, is_extreme=False):
    """Adds a price list. Its lengths are often repeated, and may be too short for some pieces."""
    names = sorted({order.material for order in job.orders} | {"zinc"})

    def amount():
        return Decimal(rng.choice([1, 10**8, int(10 ** rng.uniform(0, 8))])) / 100

    def listing():
        if is_extreme:
            return Listing(rng.choice(names), amount(), amount())
        length = rng.randint(1, 12) * 500
        return Listing(rng.choice(names), Decimal(length), Decimal(length * rng.randint(30, 50) // 100) / 100)

    return job._replace(price_list=PriceList([listing() for _ in range(rows)], has_available_column=False))


def with_limits(rng, job, most):
    """Adds the column `available`, and lists some lengths again, at the same price or another."""
    listings = job.price_list.listings
    again = [row._replace(price=rng.choice([row, rng.choice(listings)]).price) for row in listings[::2]]

    def available():
        return rng.randint(1, most) if rng.random() < 0.7 else rng.choice([0, 0, None, 10**9])

    limited = [row._replace(available=available()) for row in listings + again]
    return job._replace(price_list=PriceList(limited, has_available_column=True))
