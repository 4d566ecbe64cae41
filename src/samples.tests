// Short ways to write a job, for the other tests.
import ./job { Count, Group, Length, Order, Saw, Stock }
import ./plan { Cut, Pattern, Positive }

pub const usual_saw = Saw { kerf: 3, keep: 300 }

pub fn order(length: Length, quantity: Count) -> Order {
  Order { material: "oak", length, quantity }
}

pub fn bars(length: Length, count: Count) -> Stock {
  Stock { material: "oak", kind: :bar, length, count }
}

pub fn offcuts(length: Length, count: Count) -> Stock {
  Stock { material: "oak", kind: :offcut, length, count }
}

pub fn oak(orders: [Order], rack: [Stock]) -> Group { Group { material: "oak", orders, rack } }

// Each cut is an order's position and a count.
pub fn pattern(stock: Size, times: Positive, cuts: [(Size, Positive)]) -> Pattern {
  Pattern { stock, bars: times, cuts: cuts.map(((at, count)) => Cut { order: at, count }) }
}
