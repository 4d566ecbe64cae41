"""Answers old_module.stet's port with the old module, legacy/cutlist.py."""

import cutlist
from stet import Group


def group_by_material(orders, rack):
    groups = cutlist.group_by_material(orders, rack)
    return [Group(material, *rows) for material, rows in groups.items()]
