// Decides which lots and cells stand out.
import ./mill { Lot, Mill }
import ./tracing { Finding }

// From least to most. The names are classes in style.html.
pub type Emphasis =
  | plain      // leads to no faulty lot
  | involved   // leads to a faulty lot
  | suspect    // on the way from a common suspect to a faulty lot
  | likeliest  // the same, from a suspect with the fewest good descendants

pub data Highlight {
  // Either :suspect or :likeliest for a common suspect, and otherwise :plain.
  blame: Emphasis,

  // The strongest route to a faulty lot that starts at this lot, passes through it or ends there.
  route: Emphasis,
}

// Whether a lot is a common source, and no other has fewer good descendants.
pub spec fn is_likeliest(lots: [Lot], lot: Int) -> Bool {
  tracing.is_common_source(lots, lot) and every other in 0..lots.size {
    if tracing.is_common_source(lots, other) {
      tracing.good_descendants(lots, lot) <= tracing.good_descendants(lots, other)
    }
  }
}

pub spec fn blames_suspects(highlights: [Highlight], lots: [Lot]) -> Bool {
  highlights.size == lots.size and every lot, highlight in highlights {
    (highlight.blame is :suspect | :likeliest) == tracing.is_common_source(lots, lot)
      and (highlight.blame == :likeliest) == is_likeliest(lots, lot)
  }
}

// Returns a highlight for each lot.
pub fn of_lots(records: Mill, found: [Finding]) -> List<Highlight> {
  proved require tracing.are_findings(found, records.lots)
  claim blames_suspects(result, records.lots)

  fewest_good = found.filter(lot => lot.is_suspect).map(lot => lot.good_count).min()
  prove every lot, finding in found {
    is_likeliest(records.lots, lot) == (finding.is_suspect and finding.good_count == fewest_good)
  }

  var highlights = List<Highlight>()
  for index, lot in records.lots {
    blame: Emphasis = if not found[index].is_suspect {
      :plain
    } else if found[index].good_count == fewest_good {
      :likeliest
    } else {
      :suspect
    }

    var route = Emphasis.plain
    if tracing.faulty_lots_explained(lot, found[index]) > 0 {
      route = stronger(blame, :involved)
      for source in lot.sources { route = stronger(route, highlights[source].route) }
    }

    highlights.push(Highlight { blame, route })
  }

  highlights
}

// A transfer carries on its source's route, unless it leads away from every faulty lot.
pub fn of_transfer(from: Highlight, to: Highlight) -> Emphasis {
  if to.route == :plain { :plain } else { from.route }
}

pub fn Emphasis.is_suspicious(self) -> Bool { self is :suspect | :likeliest }

fn stronger(a: Emphasis, b: Emphasis) -> Emphasis {
  if Int(a) >= Int(b) { a } else { b }
}
