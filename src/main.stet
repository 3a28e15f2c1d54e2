// feedtruck COOPERATIVE ORDERS
import cli
import io
import system
import ./cooperative { InvalidInput }
import ./orders
import ./plan
import ./report

// Fits feed orders into trucks, and prints the loading tickets and the orders left waiting.
data Options {
  cooperative: cli.File,  // a JSON file of feeds, farms, trucks and waiting orders
  orders: cli.File,  // a CSV file of order, farm, feed, min_kg and max_kg, the most urgent first
}

Options is cli.Cli { cooperative as "COOPERATIVE", orders as "ORDERS" }

fn tickets(options: Options) -> Text {
  (day, waiting) = {
    known = cooperative.parse(io.read_text(options.cooperative.path()))
    (known, orders.waiting(known))
  } catch InvalidInput(e) {
    fail InvalidInput { message: "in the cooperative's file, {e.message}" }
  }

  wanted = orders.parse(io.read_text(options.orders.path()), day, waiting) catch InvalidInput(e) {
    fail InvalidInput { message: "in the orders, {e.message}" }
  }

  report.write(plan.make(day, wanted), day.mill)
}

fn main() -> u8 {
  options = cli.read<Options>("feedtruck") catch e { return cli.report(e) }
  text = tickets(options) catch e {
    return match e {
      InvalidInput(mistake) => io.report(1, "feedtruck: {system.unquoted_line(mistake.message)}")
      io.Error(problem) => io.report(2, "feedtruck: {problem}")
    }
  }

  io.write_stdout(text) catch e {
    return io.report(3, "feedtruck: the tickets are incomplete: {e}")
  }

  0
}
