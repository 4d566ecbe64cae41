#!/usr/bin/env python3
"""Pins down what the old module does by itself, since the command is measured against it."""

import sys
import unittest
from collections import namedtuple
from pathlib import Path

sys.dont_write_bytecode = True
sys.path.insert(0, str(Path(__file__).resolve().parent.parent / "legacy"))

from cutlist import group_by_material, longest_first

Order = namedtuple("Order", "length quantity material", defaults=["oak"])
Row = namedtuple("Row", "length count is_offcut material", defaults=[False, "oak"])


class OldModule(unittest.TestCase):
    def test_materials_are_grouped_as_they_first_appear(self):
        orders = [Order(1, 1, "pine"), Order(2, 1, "oak"), Order(3, 1, "pine")]
        rack = [Row(9, 1, material="ash"), Row(8, 1, material="oak")]
        self.assertEqual(
            list(group_by_material(orders, rack).items()),
            [
                ("pine", ([orders[0], orders[2]], [])),
                ("oak", ([orders[1]], [rack[1]])),
                ("ash", ([], [rack[0]])),
            ],
        )

    def test_the_longest_piece_goes_first_even_if_that_wastes_a_bar(self):
        patterns = longest_first([Order(300, 4), Order(400, 2)], [Row(1000, 9)], 0)
        self.assertEqual(patterns, [(0, 1, [(1, 2)]), (0, 1, [(0, 3)]), (0, 1, [(0, 1)])])

    def test_the_shortest_offcut_that_fits_goes_before_a_full_bar(self):
        rack = [Row(500, 1), Row(900, 1, True), Row(600, 1, True), Row(499, 1, True)]
        self.assertEqual(longest_first([Order(500, 1)], rack, 3), [(2, 1, [(0, 1)])])

    def test_the_blade_needs_room_only_between_pieces(self):
        self.assertEqual(longest_first([Order(500, 2)], [Row(1003, 2)], 3), [(0, 1, [(0, 2)])])
        self.assertEqual(longest_first([Order(500, 2)], [Row(1002, 2)], 3), [(0, 2, [(0, 1)])])

    def test_what_the_rack_cannot_give_is_left_out(self):
        orders = [Order(2000, 1), Order(600, 5), Order(10, 0)]
        self.assertEqual(longest_first(orders, [Row(1000, 2), Row(3000, 0)], 3), [(0, 2, [(1, 1)])])


unittest.main()
