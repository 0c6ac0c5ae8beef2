// What an atlas's answers are proved against: all of the atlas, and the network that the loader
// would make of today's roads file. None of this is compiled.
import ./atlas { Atlas }
import ./evidence { Evidence }
import ./lookup { is_ascending }
import ./network { Network }
import ./plan { Plan }

pub spec data Chart { evidence: Evidence, network: Network, closed: Set<Int> }

// The atlas would pass its audit against the network, whose closed roads are those in `closed`.
pub spec fn Chart.holds(self) -> Bool {
  opaque
  @evidence.is_true() and is_plan_of(@evidence.plan, @network, @closed)
}

// What has been read of the atlas is the chart's, and it knows which roads are closed today.
pub spec fn Chart.backs(self, atlas: Atlas) -> Bool {
  @holds() and atlas.is_from(@evidence.parts) and identical(atlas.closed, @closed)
}

pub spec fn is_plan_of(plan: Plan, network: Network, closed: Set<Int>) -> Bool {
  plan.junctions.size == network.junctions.size
    and plan.roads.size == network.roads.size
    and plan.courses.size == network.roads.size
    and identical(plan.banned_turns, network.banned_turns)
    and (every i in 0..network.junctions.size {
      plan.junctions[i].number == network.junctions[i].number
    })
    and every i in 0..network.roads.size {
      (road, course) = (network.roads[i], plan.courses[i])
      road.number == plan.roads[i].number
        and road.from == course.from
        and road.to == course.to
        and road.seconds == course.seconds
        and road.is_one_way == course.is_one_way
        and road.is_closed == closed.has(road.number)
    }
}

pub proof fn numbers_ascend(chart: Chart) {
  require chart.holds()
  claim is_ascending(chart.evidence.plan.junctions) and is_ascending(chart.evidence.plan.roads)

  spec network = chart.network
  prove every j in 0..network.junctions.size {
    every i in 0..j { network.junctions[i].number < network.junctions[j].number }
  }

  prove every j in 0..network.roads.size {
    every i in 0..j { network.roads[i].number < network.roads[j].number }
  }
}
