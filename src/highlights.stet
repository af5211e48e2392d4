// Decides which lots and cells stand out.
import ./mill { Mill }
import ./tracing { Finding }

// From least to most. The names are classes in style.html.
pub type Emphasis =
  | plain      // leads to no faulty lot
  | involved   // leads to a faulty lot
  | suspect    // on the way from a common suspect to a faulty lot
  | likeliest  // the same, from a suspect with the fewest good descendants

pub data Highlight {
  // Either :suspect or :likeliest for a common suspect, and otherwise :plain.
  blame: Emphasis,

  // The strongest route to a faulty lot that starts at this lot, passes through it or ends there.
  route: Emphasis,
}

// Returns a highlight for each lot.
pub fn of_lots(records: Mill, found: [Finding]) -> List<Highlight> {
  fewest_good = found.filter(lot => lot.is_suspect).map(lot => lot.good_count).min()
  var highlights = List<Highlight>()
  for index, lot in records.lots {
    blame: Emphasis = if not found[index].is_suspect {
      :plain
    } else if found[index].good_count == fewest_good {
      :likeliest
    } else {
      :suspect
    }

    var route = Emphasis.plain
    if tracing.complaints_explained(lot, found[index]) > 0 {
      route = stronger(blame, :involved)
      for source in lot.sources { route = stronger(route, highlights[source].route) }
    }

    highlights.push(Highlight { blame, route })
  }

  highlights
}

// A transfer carries on its source's route, unless it leads away from every faulty lot.
pub fn of_transfer(from: Highlight, to: Highlight) -> Emphasis {
  if to.route == :plain { :plain } else { from.route }
}

pub fn Emphasis.is_suspicious(self) -> Bool { self is :suspect | :likeliest }

fn stronger(a: Emphasis, b: Emphasis) -> Emphasis {
  if Int(a) >= Int(b) { a } else { b }
}
