// feedtruck [OPTIONS] COOPERATIVE ORDERS
import cli
import io
import system
import ./cooperative { InvalidInput, InvalidOption }
import ./orders
import ./plan
import ./report

// Fits feed orders into trucks, and prints the loading tickets and the orders left waiting.
data Options {
  cooperative: cli.File,  // a JSON file of feeds, farms, trucks and waiting orders
  orders: cli.File,  // a CSV file of order, farm, feed, min_kg and max_kg, the most urgent first
  cancel: List<Text>,  // drop this order from the waiting list
}

Options is cli.Cli {
  cooperative as "COOPERATIVE", orders as "ORDERS", cancel as "--cancel ORDER"
}

fn tickets(options: Options) -> Text {
  (day, waiting) = {
    known = cooperative.parse(io.read_text(options.cooperative.path()))
    (known, orders.waiting(known))
  } catch InvalidInput(e) {
    fail InvalidInput { message: "in the cooperative's file, {e.message}" }
  }

  (kept, cancelled) = orders.cancel(waiting, options.cancel)
  wanted = orders.parse(io.read_text(options.orders.path()), day, kept) catch InvalidInput(e) {
    fail InvalidInput { message: "in the orders, {e.message}" }
  }

  report.write(plan.make(day, wanted), day.mill, cancelled)
}

fn main() -> u8 {
  options = cli.read<Options>("feedtruck") catch e { return cli.report(e) }
  text = tickets(options) catch e {
    return match e {
      InvalidInput(mistake) => io.report(1, "feedtruck: {system.unquoted_line(mistake.message)}")
      InvalidOption(mistake) => io.report(2, "feedtruck: {system.unquoted_line(mistake.message)}")
      io.Error(problem) => io.report(2, "feedtruck: {problem}")
    }
  }

  io.write_stdout(text) catch e {
    return io.report(3, "feedtruck: the tickets are incomplete: {e}")
  }

  0
}
