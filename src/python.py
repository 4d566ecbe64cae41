"""Answers python.stet's port with the old module, legacy/cutlist.py."""

from types import SimpleNamespace

import cutlist
from stet import Cut, Group, Kind, Pattern


def group_by_material(orders, rack):
    groups = cutlist.group_by_material(orders, rack)
    return [Group(material, *rows) for material, rows in groups.items()]


def longest_first(group, kerf):
    rack = [
        SimpleNamespace(length=row.length, count=row.count, is_offcut=row.kind == Kind.offcut)
        for row in group.rack
    ]
    return [
        Pattern(row, bars, [Cut(order, count) for order, count in cuts])
        for row, bars, cuts in cutlist.longest_first(group.orders, rack, kerf)
    ]
