// Ways for the tests and the scripts to read the package's answers.
import assortment { Menu, Outcome, Report }

pub fn report_of(take outcome: Outcome) -> Report {
  match take outcome {
    :best(report) | :unfinished(report, _) => report
  }
}

// The ceiling of a menu that's called the best is its own total.
pub fn ceiling_of(outcome: Outcome) -> Int {
  match outcome {
    :best(report) => report.total
    :unfinished(_, ceiling) => ceiling
  }
}

// The menu, as it's written for `evaluate` or to be handed in.
pub fn offers_of(menu: Menu) -> List<(Str, Int)> {
  menu.map((name, price) => (name[..], price.amount))
}

// Each option on a report's menu, with its price.
pub fn amounts(report: Report) -> List<(Text, Int)> {
  report.menu.map((name, price) => (name, price.amount))
}
