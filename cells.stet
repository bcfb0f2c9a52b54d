// Closes in on a scan's sites, with the stage that `solve` ends in. Each site is a problem of its
// own there, with its own lane, its own count of steps and its own first NaN.
import ./blocks { are_in_range, call_for_rows, call_for_lanes }
import ./closing { Closing }
import ./lanes { capacity }
import ./ledger { Book, Ledger }
import ./model { is_earned }
import ./outcome { Outcome, placeholder }
import ./problem { Options }
import ./search { allows }
import ./sites { Site, are_closable }

// Returns an outcome for each site, in order. `function` is told the rows that they're in.
internal fn close_in<E>(
  sites: [Site],
  function: fn([Size], [F64], edit [F64]) fails E,
  options: Options,
) -> List<Outcome> fails E {
  proved require are_closable(sites)
  claim before call_for_rows(_, rows, xs, _) { are_in_sites(rows, xs, sites) }
  claim if succeeds { are_closed(result, sites, options) }
  claim if succeeds {
    every found in result { found.slope is none }
  }

  close_each(sites, (places, xs, edit values) => {
    var rows = [Size(0); capacity]
    for i, place in places {
      invariant every done in 0..i {
        places[done] < sites.size and rows[done] == sites[places[done]].row
      }

      rows[i] = sites[place].row
    }

    call_for_rows(function, rows[..places.size], xs, edit values)
  }, options)
}

// Each point is inside a site of the row that comes with it.
pub spec fn are_in_sites(rows: [Size], xs: [F64], sites: [Site]) -> Bool {
  rows.size == xs.size and every i, x in xs {
    any site in sites { site.row == rows[i] and allows(site.problem(), x) }
  }
}

// Each outcome is earned, and any bracket that it has is inside its own site.
pub spec fn are_closed(outcomes: [Outcome], sites: [Site], options: Options) -> Bool {
  outcomes.size == sites.size and every place, found in outcomes {
    is_earned(found.status, found.bracket, sites[place].problem(), options)
  }
}

// `function` is told each site's place in the list, in place of a row.
fn close_each<E>(
  sites: [Site],
  function: fn([Size], [F64], edit [F64]) fails E,
  options: Options,
) -> List<Outcome> fails E {
  spec problems = sites.map(site => site.problem())

  proved require are_closable(sites)
  claim before call_for_lanes(_, places, xs, _) { are_in_range(places, xs, problems) }
  claim if succeeds { are_closed(result, sites, options) }
  claim if succeeds {
    every found in result { found.slope is none }
  }

  var closing = Closing.new(), ledger = Ledger.new(proof_only(problems), 0, options)
  spec opened = ledger.book
  var outcomes = List.filled(sites.size, placeholder)
  for place, site in sites {
    invariant is_only_closing(closing, ledger.book, options, outcomes),
      ledger.book.continues(opened)
    invariant ledger.book.next_row == place, outcomes.size == sites.size

    closing.run_until(capacity - 1, function, options, edit ledger, edit outcomes)
    closing.add_site(place, site, options, edit ledger, edit outcomes)
  }

  closing.run_until(0, function, options, edit ledger, edit outcomes)
  proof ledger.outcomes_are_earned(outcomes)
  outcomes
}

// The closing stage is as the ledger says, and no other has a problem.
spec fn is_only_closing(
  closing: Closing,
  book: Book,
  options: Options,
  outcomes: [Outcome],
) -> Bool {
  closing.holds(book.closing)
    and book.striding.are_empty()
    and book.widening.are_empty()
    and book.is_for(options, outcomes)
}
