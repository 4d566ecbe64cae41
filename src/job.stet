// What the workshop wants cut, what it has to cut from, what it could buy, and its saw.
import csv

pub type Millimetres = Decimal(2)

pub fn plain(length: Millimetres) -> Text { length.text().without_trailing_zeros() }

// These two ranges are far beyond any workshop's, and keep a length times a count within 64 bits.
pub type Length = Millimetres where 0 < it <= 1_000_000, "must be above 0 and at most 1000000"
pub type Count = Int where 0 <= it <= 1_000_000_000, "must be from 0 to 1000000000"

pub type LengthOrZero = Millimetres where 0 <= it <= 1_000_000, "must be from 0 to 1000000"

// A material's name is printed exactly, so that the updated rack can be read back.
pub type Material = Text where is_name(it), "can't be blank or hold control characters"

fn is_name(text: Str) -> Bool {
  chars = text.char_list()
  chars.any(c => not c.is_space()) and chars.all(c => not c.is_unsafe_to_print())
}

pub type Kind = bar | offcut

pub data Order { material: Material, length: Length, quantity: Count, label: Text = "" }

// One row of the rack: `count` full bars or offcuts that are all alike.
pub data Stock { material: Material, kind: Kind, length: Length, count: Count }

pub type Money = Decimal(2)
pub type Price = Money where 0 < it <= 1_000_000, "must be above 0 and at most 1000000"

// How many bars the supplier has if the price list doesn't say.
pub const plenty = 1_000_000_000

// One row of the price list: a full bar, the price of one, and how many are on sale.
pub data Listing { material: Material, length: Length, price: Price, available: Count = plenty }

// `kerf` is the width of the blade's cut, and `keep` the shortest remainder that's worth saving.
pub data Saw { kerf: LengthOrZero, keep: Length }

pub fn Saw.saves(self, remainder: Millimetres) -> Bool { remainder >= @keep }

// The shortest bar that gives these cuts, where `pieces_of` has each one's length and count. The
// blade needs room between the pieces, but not after the last.
pub fn Saw.length_needed<T>(self, cuts: [T], pieces_of: fn(T) -> (Length, Int)) -> Millimetres {
  cuts.sum(cut => {
    (length, count) = pieces_of(cut)
    (length + @kerf) * count
  }) - @kerf
}

pub Order is csv.Csv
pub Stock is csv.Csv

// One material's orders and rows of the rack.
pub data Group { material: Material, orders: List<Order>, rack: List<Stock> }
