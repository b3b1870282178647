// Helpers that take a plan through the same steps as the page does.
import ./mission { Mission }
import ./pilot { Order, read_orders }
import ./plan { Plan, Timing }
import ./replay { Replay }
import ./run { Run }
import ./switch_table { csv_of, rows_of }
import ./trial { Trial, tried }

// Flies a plan to its end.
pub fn flown(plan: Plan, timing: Timing, trial: Trial? = none) -> Run {
  Replay(tried(Mission(plan, timing), trial)).end
}

// What a pilot reads in the list's CSV.
pub fn listed_orders(mission: Mission) -> List<Order> { read_orders(csv_of(rows_of(mission))) }
