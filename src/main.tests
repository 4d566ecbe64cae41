// The tests in command/ use these to run the real main, with the real Python, on a simulated
// machine. Its files are named orders, rack and prices.
import server/scenarios { CommandResult }

pub fn with_files(orders: Str, rack: Str, scene: fn()) {
  scenarios.run(main, autostart: false, files: [("orders", orders), ("rack", rack)], scene)
}

// The orders and the rack get their usual headings.
pub fn with_sheets(orders: Str, rack: Str, scene: fn()) {
  with_files(
    "material,length,quantity,label\n{orders}",
    "material,kind,length,count\n{rack}",
    scene,
  )
}

// `prices` has its own heading.
pub fn with_price_list(orders: Str, rack: Str, prices: Str, scene: fn()) {
  with_sheets(orders, rack, () => {
    scenarios.write_file("prices", prices)
    scene()
  })
}

pub fn refusal(message: Str) -> CommandResult {
  CommandResult { exit_code: 2, stderr: "cutbars: {message}\n" }
}
