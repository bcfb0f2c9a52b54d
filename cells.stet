// Closes in on a scan's sites, with the stage that `solve` ends in. Each site is a problem of its
// own there, with its own lane, its own count of steps and its own first NaN.
import ./closing { Closing }
import ./lanes { Ticket, capacity }
import ./ledger { Ledger }
import ./outcome { Outcome }
import ./problem { Options }
import ./sites { Site }

// Returns an outcome for each site, in order. `function` is told the rows that they're in.
internal fn close_in<E>(
  sites: [Site],
  function: fn([Size], [F64], edit [F64]) fails E,
  options: Options,
) -> List<Outcome> fails E {
  close_each(sites, (places, xs, edit values) => {
    var rows = [Size(0); capacity]
    for i, place in places { rows[i] = sites[place].row }
    function(rows[..places.size], xs, edit values)
  }, options)
}

// `function` is told each site's place in the list, in place of a row.
fn close_each<E>(
  sites: [Site],
  function: fn([Size], [F64], edit [F64]) fails E,
  options: Options,
) -> List<Outcome> fails E {
  var closing = Closing.new()
  var ledger = Ledger.new(proof_only(sites.map(site => site.problem())), 0, options)
  var outcomes = List.filled(sites.size, Outcome.unbracketed(:out_of_steps, 0))
  for place, site in sites {
    closing.run_until(capacity - 1, function, options, edit ledger, edit outcomes)
    admit(place, site, options, edit closing, edit ledger, edit outcomes)
  }

  closing.run_until(0, function, options, edit ledger, edit outcomes)
  outcomes
}

// Gives a site a lane, or its outcome if it needs no step.
inline fn admit(
  place: Size,
  site: Site,
  options: Options,
  edit closing: Closing,
  edit ledger: Ledger,
  edit outcomes: [Outcome],
) {
  require not closing.is_full()

  (low, high) = (site.bracket.low, site.bracket.high)
  ledger.start_at(site.bracket)
  if low.residual == 0.0 {
    ledger.report(:striding, 0, place, Outcome.exact(low, 0), edit outcomes)
    return
  }

  ticket = Ticket { row: place, target: site.target, steps: 0 }
  closing.add(
    :striding,
    0,
    ticket,
    low,
    low,
    high,
    was_let_off: false,
    options,
    edit ledger,
    edit outcomes,
  )
}
