"""Holds the page that the built program prints to the rules in NOTES.md and README.md."""

from collections import Counter, defaultdict, namedtuple

from .cases import seen
from .model import Sawing, cutlist, is_needless, listings_on_sale, old_plan, piece_of, tally, worth
from .page import OLD, SEARCH, Cost, read_page
from .sheets import PLENTY, run, write_sheets

# What the page says of one material.
Outcome = namedtuple("Outcome", "heading bars length_short updated_rack")


def audit(job, lacking=()):
    """Returns {material: its Outcome}. Only the materials in `lacking` may be bought."""
    page, on_sale = printed_page(job), listings_on_sale(job, lacking)
    for bar in page.bars:
        audit_bar(bar, job)
    audit_orders(page, job)
    audit_rack(page, job)
    audit_shortages(page)
    to_pay = audit_purchases(page, job, on_sale)

    outcomes = {}
    for material, (orders, rack) in cutlist.group_by_material(job.orders, job.rack).items():
        outcome = outcomes[material] = outcome_of(material, page)
        by_old = old_plan(orders, rack, on_sale[material], job.kerf, job.keep)
        audit_choice(outcome, cost_shown(outcome, rack, to_pay[material]), by_old)
        audit_need(outcome.bars, job)
    return outcomes


def audit_with_prices(job):
    """Audits the job without its price list and then with it, and compares the two pages."""
    without = audit(job._replace(price_list=None))
    lacking = {material for material, outcome in without.items() if outcome.length_short}
    with_list = audit(job, lacking)
    may_be_bought = lacking & {listing.material for listing in job.price_list.listings if listing.bars_on_sale}
    for material, outcome in without.items():
        assert with_list[material].length_short <= outcome.length_short
        if material not in may_be_bought:
            assert with_list[material] == outcome
            seen["a material is left alone"] += 1


def printed_page(job):
    """Runs the job twice, to see that it gets the same page."""
    write_sheets(job)
    ran, again = run(job), run(job)
    assert (again.returncode, again.stdout, again.stderr) == (ran.returncode, ran.stdout, ran.stderr)
    assert ran.stderr == "", ran.stderr
    page = read_page(ran.stdout)
    assert ran.returncode == (1 if page.short else 0)
    return page


def audit_bar(bar, job):
    left = bar.length - sum((piece.length + job.kerf) * count for piece, count in bar.pieces.items())
    assert left >= -job.kerf and bar.remainder == max(left, 0), bar
    in_pieces = sum(piece.length * count for piece, count in bar.pieces.items())
    assert in_pieces + bar.blade + bar.remainder == bar.length, bar
    assert (bar.fate == "save") == (bar.remainder >= job.keep), bar


def audit_orders(page, job):
    """Each piece is cut once or is short. Once an order is short, no later one of its length gets a piece."""
    made, ordered = Counter(), Counter()
    for bar in page.bars:
        made.update({piece: bar.bars * count for piece, count in bar.pieces.items()})
    for order in job.orders:
        ordered[piece_of(order)] += order.quantity
    assert made + page.short == ordered

    first_short = {}
    for order in job.orders:
        alike = order.material, order.length
        if alike in first_short:
            earlier = first_short[alike]
            assert not made[piece_of(order)], (earlier, order)
            if order.quantity and made[piece_of(earlier)]:
                seen[f"an order waits its turn under {page.headings[order.material].planner}"] += 1
        elif page.short[piece_of(order)]:
            first_short[alike] = order


def taken_from_rack(page):
    taken = Counter()
    for bar in page.bars:
        if not bar.is_bought:
            taken[bar.material, bar.kind, bar.length] += bar.bars
    return taken


def audit_rack(page, job):
    """The rack has the bars that are taken, and the updated rack has the rest and what's saved, in few rows."""
    held, taken, saved = tally(job.rack), taken_from_rack(page), Counter()
    for bar in page.bars:
        if bar.fate == "save":
            saved[bar.material, "offcut", bar.remainder] += bar.bars
    assert taken <= held
    assert tally(page.updated_rack) == held - taken + saved

    counts = defaultdict(list)
    for row in page.updated_rack:
        alike = counts[row.material, row.kind, row.length]
        assert row.count > 0 and all(row.count + count > 10**9 for count in alike), row
        alike.append(row.count)


def audit_shortages(page):
    """No piece that's short fits a remainder or anything in the updated rack."""
    longest_left = Counter()
    for row in page.updated_rack:
        longest_left[row.material] = max(longest_left[row.material], row.length)
    for bar in page.bars:
        longest_left[bar.material] = max(longest_left[bar.material], bar.remainder)
    assert all(piece.length > longest_left[piece.material] for piece in page.short)


def audit_purchases(page, job, on_sale):
    """Returns what there is to pay for each material."""
    unused = tally(job.rack) - taken_from_rack(page)
    lines, to_pay, longest_unsold = [], Counter(), Counter()
    for material in dict.fromkeys([*(bar.material for bar in page.bars), *on_sale]):
        longest_unused = max((length for name, _, length in unused if name == material), default=0)
        to_order = audit_bought_bars([bar for bar in page.bars if bar.material == material], longest_unused, job)

        # The saw list gives only lengths, so each has to be made up from its rows, the cheapest first.
        for listing in on_sale[material]:
            length, price = listing.length, listing.price
            if count := min(to_order[length], listing.bars_on_sale):
                lines.append(f"  {material}: {count} x {length.normalize():f} at {price:.2f} = {count * price:.2f}")
                to_pay[material] += count * price
                to_order[length] -= count
                seen["a length is bought from two rows"] += to_order[length] > 0
            if count < listing.bars_on_sale:
                longest_unsold[material] = max(longest_unsold[material], length)
        assert not +to_order, (material, to_order)

    assert page.to_buy == (lines + [f"  total {to_pay.total():.2f}"] if lines else []), (page.to_buy, lines)
    for piece in page.short:
        assert piece.length > longest_unsold[piece.material], piece
        for listing in on_sale[piece.material]:
            if listing.length >= piece.length and listing.bars_on_sale:
                seen["the supplier runs out" if listing.bars_on_sale == PLENTY else "a limit leaves a piece short"] += 1
    return to_pay


def audit_bought_bars(bars, longest_unused, job):
    """Takes one material's bars, and returns how many of each length are bought."""
    assert bars == sorted(bars, key=lambda bar: bar.is_bought)
    bought = Counter()
    for bar in bars:
        if bar.is_bought:
            needed = sum((piece.length + job.kerf) * count for piece, count in bar.pieces.items()) - job.kerf
            assert bar.kind == "bar" and needed > longest_unused, bar
            bought[bar.length] += bar.bars
            seen["a bar is bought while the rack has another"] += longest_unused > 0
    return bought


def outcome_of(material, page):
    return Outcome(
        page.headings.get(material),
        [bar for bar in page.bars if bar.material == material],
        sum(piece.length * count for piece, count in page.short.items() if piece.material == material),
        [row for row in page.updated_rack if row.material == material],
    )


def cost_shown(outcome, rack, to_pay):
    """Works out a material's cost from what becomes of its rack, without looking at its heading."""
    before = sum(worth(row.kind, row.length) * row.count for row in rack)
    bought = sum(bar.bars * bar.length for bar in outcome.bars if bar.is_bought)
    after = sum(worth(row.kind, row.length) * row.count for row in outcome.updated_rack)
    return Cost(outcome.length_short, to_pay, before + bought - after, sum(bar.bars for bar in outcome.bars))


def audit_choice(outcome, cost, by_old):
    """The heading names the cheaper planner, and agrees with the cost that the rest of the page shows."""
    heading = outcome.heading
    assert cost <= by_old.cost
    if not outcome.bars:
        assert heading is None and not by_old.saw_list
        return

    assert heading.cost == cost, (heading, cost)
    when = " when buying" if cost.to_pay else ""
    if cost < by_old.cost:
        assert heading == (SEARCH, cost, OLD, by_old.cost), (heading, by_old.cost)
        seen["the search wins" + when] += 1
    else:
        assert (heading.planner, heading.rival) == (OLD, SEARCH) and heading.rival_cost >= cost, heading
        saw_list = [Sawing(bar.is_bought, bar.kind, bar.length, bar.bars, bar.pieces) for bar in outcome.bars]
        assert saw_list == by_old.saw_list
        seen[("a tie" if heading.rival_cost == cost else "the old module wins") + when] += 1


def audit_need(bars, job):
    """None of one material's bars is needless."""
    bars_left_with = Counter()
    for bar in bars:
        bars_left_with[bar.remainder] += bar.bars
    lengths = sorted(bars_left_with)
    for bar in bars:
        assert not is_needless(bar, bars_left_with, lengths, job.kerf, job.keep), bar
