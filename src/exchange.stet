// Tallies the heat that a step moves, for the ledger.

import ./body { Body }
import ./emitter { radiant_flows }
import ./ledger { Tally }
import ./scheme { Stages }

pub data Exchange {
  // What the outer side of each surface gained and lost through it, and each layer from its source.
  passed: List<Tally>,
  generated: List<Tally>,
  // The net heat that radiation carried outward through each surface. It's empty if nothing
  // radiates.
  radiated: List<F64>,
}

// `flows` are those at the start of the step.
pub fn Exchange.of(body: Body, flows: [F64], stages: Stages) -> Exchange {
  Exchange {
    passed: passed_heat(flows, stages),
    generated: generated_heat(body, stages),
    radiated: radiated_heat(body, stages),
  }
}

fn passed_heat(flows: [F64], stages: Stages) -> List<Tally> {
  List.filled_by(flows.size, i => {
    last = stages.second.flows[i]
    trend = stages.scheme.trend(stages.first.flows[i], last)

    // A given flux really is a straight line, as a source is.
    ends = if stages.late.gives_flux_at(i) { trend.ends() } else { (flows[i], last) }
    trend.tally(ends, stages.length)
  })
}

fn generated_heat(body: Body, stages: Stages) -> List<Tally> {
  List.filled_by(body.grid.layers.size, i => {
    volume = body.shape.volume(body.grid.layers[i].inner, body.grid.layers[i].outer)
    trend = stages.scheme.trend(stages.early.sources[i] * volume, stages.late.sources[i] * volume)
    trend.tally(trend.ends(), stages.length)
  })
}

fn radiated_heat(body: Body, stages: Stages) -> List<F64> {
  if body.absolute_zero is none { return [] }
  from = radiant_flows(body, stages.early, stages.first)
  to = radiant_flows(body, stages.late, stages.second)
  List.filled_by(from.size, i => stages.length * stages.scheme.trend(from[i], to[i]).mean)
}
