// feedtruck [OPTIONS] COOPERATIVE ORDERS
import cli
import io
import system
import ./cooperative { Cooperative, InvalidInput, InvalidOption }
import ./orders { Order }
import ./plan { Plan }
import ./report
import ./tomorrow
import ./trips_made

// No existing file is ever changed.
claim never uses files except [files.read, io.save_new]

// Fits feed orders into trucks, and prints the loading tickets and the orders left waiting.
data Options {
  cooperative: cli.File,  // a JSON file of feeds, farms, trucks and waiting orders
  orders: cli.File,  // a CSV file of order, farm, feed, min_kg and max_kg, the most urgent first
  save: cli.File?,  // write tomorrow's cooperative file, which must not exist yet
  cancel: List<Text>,  // drop this order from the waiting list
  made: List<Text>,  // this truck made only its first COUNT trips
  tickets: cli.File?,  // refuse to go on unless the plan is this printout of the morning's
}

Options is cli.Cli {
  cooperative as "COOPERATIVE",
  orders as "ORDERS",
  save as "--save FILE",
  cancel as "--cancel ORDER",
  made as "--made TRUCK=COUNT",
  tickets as "--tickets FILE"
}

// Fails unless the file is just what this plan prints when every trip is made.
fn check_morning(file: cli.File, planned: Plan, day: Cooperative, cancelled: [Order]) {
  claim if succeeds {
    any io.read(_, _) returned morning {
      morning == report.write(planned.rounded(day.step_kg()), day.mill, cancelled).bytes
    }
  }

  morning = io.read(file.path())
  if morning != report.write(planned.rounded(day.step_kg()), day.mill, cancelled).bytes {
    fail InvalidInput {
      message: "this isn't the morning's plan: give the same files and --cancel options as then",
    }
  }
}

// Plans the day, saves tomorrow's file if that's asked for, and returns the tickets.
fn run_day(options: Options) -> Text {
  claim if options.save is none { io.save_new never called }
  claim if succeeds and options.save is not none { io.save_new returned _ }

  // A run that's refused saves nothing.
  claim if fails { io.save_new never returned _ }

  // With --tickets, nothing is saved or printed unless the plan is the morning's, and the trips
  // that were made are taken from that very plan.
  claim if options.tickets is not none and succeeds { check_morning returned _ }
  claim before io.save_new(_, _) { options.tickets is none or check_morning returned _ }
  claim before trips_made.keep(kept_from, _, _) {
    options.tickets is none
      or any check_morning(_, checked, _, _) returned _ { identical(checked, kept_from) }
  }

  (day, waiting) = {
    known = cooperative.parse(io.read_text(options.cooperative.path()))
    (known, orders.waiting(known))
  } catch InvalidInput(e) {
    fail InvalidInput { message: "in the cooperative's file, {e.message}" }
  }

  (kept, cancelled) = orders.cancel(waiting, options.cancel)
  wanted = orders.parse(io.read_text(options.orders.path()), day, kept) catch InvalidInput(e) {
    fail InvalidInput { message: "in the orders, {e.message}" }
  }

  planned = plan.make(day, wanted)
  if options.tickets is some(file) { check_morning(file, planned, day, cancelled) }
  made = trips_made.counts(options.made, day.trucks, planned)
  printed = trips_made.keep(planned, made, wanted).rounded(day.step_kg())
  tickets = report.write(printed, day.mill, cancelled)
  if options.save is some(file) {
    io.save_new(file.path(), tomorrow.after(day, printed, wanted).to_json())
  }

  tickets
}

fn main() -> u8 {
  claim before io.write_stdout(_) { run_day returned _ }

  options = cli.read<Options>("feedtruck") catch e { return cli.report(e) }
  text = run_day(options) catch e {
    return match e {
      InvalidInput(mistake) => io.report(1, "feedtruck: {system.unquoted_line(mistake.message)}")
      InvalidOption(mistake) => io.report(2, "feedtruck: {system.unquoted_line(mistake.message)}")
      io.Error(problem) => io.report(2, "feedtruck: {problem}")
    }
  }

  io.write_stdout(text) catch e {
    return io.report(3, "feedtruck: the tickets are incomplete: {e}")
  }

  0
}
