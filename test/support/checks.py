"""Holds the page that the built program prints to the rules in NOTES.md and README.md."""

from collections import Counter

from .cases import seen
from .model import cutlist, is_needless, old_plan, piece_of, quotes_on_sale, tally, worth
from .page import OLD, SEARCH, Cost, read_page
from .sheets import PLENTY, run, write_sheets


def audit(orders, rack, kerf, keep, price_list=None, lacking=()):
    """Returns each material's heading, bars, length short and updated rack. Only those in `lacking` may be bought."""
    write_sheets(orders, rack, price_list or [])
    options = [] if price_list is None else ["--buy", "prices.csv"]
    on_sale = quotes_on_sale(price_list or [], lacking)

    ran, again = run(kerf, keep, *options), run(kerf, keep, *options)
    assert (again.returncode, again.stdout, again.stderr) == (ran.returncode, ran.stdout, ran.stderr)
    assert ran.stderr == "", ran.stderr
    headings, bars, to_buy, short, updated = read_page(ran.stdout)
    assert ran.returncode == (1 if short else 0)

    made, taken, saved, ordered = Counter(), Counter(), Counter(), Counter()
    for bar in bars:
        left = bar.length
        for piece, count in bar.pieces.items():
            left -= count * (piece[1] + kerf)
            made[piece] += bar.bars * count
        assert left >= -kerf and bar.remainder == max(left, 0), bar
        assert sum(p[1] * n for p, n in bar.pieces.items()) + bar.blade + bar.remainder == bar.length, bar
        assert (bar.fate == "save") == (bar.remainder >= keep), bar
        if not bar.is_bought:
            taken[bar.material, bar.kind, bar.length] += bar.bars
        if bar.fate == "save":
            saved[bar.material, "offcut", bar.remainder] += bar.bars

    for order in orders:
        ordered[piece_of(order)] += order.quantity
    assert made + short == ordered
    audit_turns(orders, made, short, headings)
    assert taken <= tally(rack)
    to_pay = audit_purchases(bars, to_buy, short, tally(rack) - taken, on_sale, kerf)
    assert tally(updated) == tally(rack) - taken + saved
    assert all(row.count > 0 for row in updated)
    alike = {}
    for row in updated:
        assert all(row.count + count > 10**9 for count in alike.setdefault(row[:3], [])), row
        alike[row[:3]].append(row.count)

    longest_left = Counter()
    for material, length in [(r.material, r.length) for r in updated] + [(b.material, b.remainder) for b in bars]:
        longest_left[material] = max(longest_left[material], length)
    assert all(length > longest_left[material] for material, length, _ in short)

    outcomes = {}
    for material, (its_orders, its_rack) in cutlist.group_by_material(orders, rack).items():
        missing = sum(length * count for (name, length, _), count in short.items() if name == material)
        its_bars = [bar for bar in bars if bar.material == material]
        its_updated = [row for row in updated if row.material == material]
        bought = [bar for bar in its_bars if bar.is_bought]
        before = sum(worth(row.kind, row.length) * row.count for row in its_rack)
        before += sum(bar.bars * bar.length for bar in bought)
        after = sum(worth(row.kind, row.length) * row.count for row in its_updated)
        cost = Cost(missing, to_pay[material], before - after, sum(bar.bars for bar in its_bars))
        by_old = old_plan(its_orders, its_rack, on_sale[material], kerf, keep)
        audit_choice(headings.get(material), its_bars, cost, *by_old)
        audit_need(its_bars, kerf, keep)
        outcomes[material] = headings.get(material), its_bars, missing, its_updated
    return outcomes


def audit_with_prices(orders, rack, kerf, keep, price_list):
    """Audits the job without the list and then with it, and compares the two pages."""
    before = audit(orders, rack, kerf, keep)
    lacking = {material for material, (_, _, short, _) in before.items() if short}
    after = audit(orders, rack, kerf, keep, price_list, lacking)
    for material, (_, _, short, _) in before.items():
        assert after[material][2] <= short
        if material not in lacking & {row.material for row in price_list if getattr(row, "available", "") != 0}:
            assert after[material] == before[material]
            seen["a material is left alone"] += 1


def audit_choice(heading, bars, cost, old_cost, old_saw_list):
    """Takes one material's heading and bars, and the cost that the rest of the page shows."""
    assert cost <= old_cost
    if not bars:
        assert heading is None and not old_saw_list
        return

    assert heading.cost == cost, (heading, cost)
    when = " when buying" if cost.to_pay else ""
    if cost < old_cost:
        assert heading == (SEARCH, cost, OLD, old_cost), (heading, old_cost)
        seen["the search wins" + when] += 1
    else:
        assert (heading.planner, heading.rival) == (OLD, SEARCH) and heading.rival_cost >= cost, heading
        assert [(bar.is_bought, bar.kind, bar.length, bar.bars, bar.pieces) for bar in bars] == old_saw_list
        seen[("a tie" if heading.rival_cost == cost else "the old module wins") + when] += 1


def audit_turns(orders, made, short, headings):
    """Once an order is short, no later one of its material and length gets a piece."""
    first_short = {}
    for order in orders:
        alike = order.material, order.length
        if alike in first_short:
            earlier = first_short[alike]
            assert not made[piece_of(order)], (earlier, order)
            if order.quantity and made[piece_of(earlier)]:
                seen[f"an order waits its turn under {headings[order.material].planner}"] += 1
        elif short[piece_of(order)]:
            first_short[alike] = order


def audit_purchases(bars, to_buy, short, unused, on_sale, kerf):
    """Returns what there is to pay for each material. `unused` is a tally of the rack."""
    lines, to_pay, longest_unsold = [], Counter(), Counter()
    for material in dict.fromkeys([*(bar.material for bar in bars), *on_sale]):
        to_order = Counter()
        its_bars = [bar for bar in bars if bar.material == material]
        assert its_bars == sorted(its_bars, key=lambda bar: bar.is_bought)
        longest_unused = max((length for name, _, length in unused if name == material), default=0)
        for bar in its_bars:
            if bar.is_bought:
                assert bar.kind == "bar", bar
                assert sum((piece[1] + kerf) * n for piece, n in bar.pieces.items()) - kerf > longest_unused, bar
                to_order[bar.length] += bar.bars
                seen["a bar is bought while the rack has another"] += longest_unused > 0

        # The saw list gives only lengths, so each has to be made up from its rows, the cheapest first.
        for _, length, price, available in on_sale[material]:
            if count := min(to_order[length], available):
                lines.append(f"  {material}: {count} x {length.normalize():f} at {price:.2f} = {count * price:.2f}")
                to_pay[material] += count * price
                to_order[length] -= count
                seen["a length is bought from two rows"] += to_order[length] > 0
            if count < available:
                longest_unsold[material] = max(longest_unsold[material], length)
        assert not +to_order, (material, to_order)

    assert to_buy == (lines + [f"  total {to_pay.total():.2f}"] if lines else []), (to_buy, lines)
    for material, length, _ in short:
        assert length > longest_unsold[material], (material, length)
        for quote in on_sale[material]:
            if quote.length >= length and quote.available:
                seen["the supplier runs out" if quote.available == PLENTY else "a limit leaves a piece short"] += 1
    return to_pay


def audit_need(bars, kerf, keep):
    """Takes one material's bars."""
    bars_left_with = Counter()
    for bar in bars:
        bars_left_with[bar.remainder] += bar.bars
    lengths = sorted(bars_left_with)
    for bar in bars:
        assert not is_needless(bar, bars_left_with, lengths, kerf, keep), bar
