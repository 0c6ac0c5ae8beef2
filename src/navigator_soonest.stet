// Finds which of several drivers can get to a junction soonest, by a search from all their gates.
part of navigator

// Drivers only share a search, a *heat*, if their waits are alike, since one who can't win still
// blunts its aim. Each heat covers as many seconds as all those before it, up to a limit: a search
// counts in 32 bits, and by `atlas_maker.can_hold` the roads may need three quarters of that.
const shortest_heat = 1 << 10
const longest_heat = 1 << 30

// Of equals, it may be any.
pub fn Navigator.soonest(
  edit self,
  atlas: Atlas,
  drivers: [Driver],
  to: JunctionIndex,
) -> Arrival? {
  proved require @suits(atlas)
  claim @suits(atlas)
  claim terminates
  claim every chart: Chart {
    if succeeds and chart.backs(atlas) {
      every driver in drivers { driver.is_no_sooner(chart.network, to, result?.seconds) }
    }
  }

  var soonest: Arrival? = none, begins = 0
  while begins <= u32.max_value() and is_sooner(begins, soonest?.seconds) {
    invariant @suits(atlas) and every chart: Chart {
      every driver in drivers {
        if chart.backs(atlas) and driver.wait < begins {
          driver.is_no_sooner(chart.network, to, soonest?.seconds)
        }
      }
    }

    ends = begins + begins.clamp(shortest_heat, longest_heat)
    if @run_heat(atlas, drivers, to, begins, ends) is some(winner)
        and is_sooner(winner.seconds, soonest?.seconds) {
      soonest = winner
    }

    begins = ends
  }

  soonest
}

fn is_sooner(seconds: Int, best: Int?) -> Bool { not (best is some(known) and known <= seconds) }

// The task's time to beat is `leader`'s, who needn't pass any crossing. `owners` has the driver for
// each of its starts.
data Heat {
  task: Task = Task { starts: [], goals: [], to_beat: none },
  owners: List<Size> = [],
  leader: Size = 0,
}

// It's for the drivers who set off from `begins` up to `ends`, and its clock starts at `begins`.
fn Navigator.run_heat(
  edit self,
  atlas: Atlas,
  drivers: [Driver],
  to: JunctionIndex,
  begins: Int,
  ends: Int,
) -> Arrival? {
  proved require @suits(atlas)
  claim @suits(atlas)
  claim every chart: Chart {
    every driver in drivers {
      if succeeds and chart.backs(atlas) and begins <= driver.wait < ends {
        driver.is_no_sooner(chart.network, to, result?.seconds)
      }
    }
  }

  goal = locate(atlas, to)
  var heat = Heat {}
  for who, driver in drivers {
    invariant every k in 0..who {
      if begins <= drivers[k].wait < ends {
        is_entered(heat.task, atlas, drivers[k].trip_to(to), drivers[k].wait - begins)
      }
    }

    if not begins <= driver.wait < ends { continue }
    climb = Climb.of(atlas, locate(atlas, driver.from), copy goal, driver.arrived_by)
    spec before = heat.task
    heat.enter(atlas, who, climb, driver.wait - begins, proof_only(driver.trip_to(to)))
    prove every k in 0..who {
      if begins <= drivers[k].wait < ends {
        is_entered(heat.task, atlas, drivers[k].trip_to(to), drivers[k].wait - begins)
      }
    } by {
      stays_entered(heat.task, before, atlas, drivers[k].trip_to(to), drivers[k].wait - begins)
    }
  }

  @search.run(atlas, heat.task)
  prove every chart: Chart {
    every driver in drivers {
      if chart.backs(atlas) and begins <= driver.wait < ends {
        driver.is_no_sooner(chart.network, to, spots.plus(@search.best, begins))
      }
    }
  } by {
    cannot_beat_heat(chart, atlas, @search, heat.task, driver, to, begins)
  }

  seconds = try @search.best
  who = if @search.passage() is some(places) { heat.first_at(places[0]) } else { heat.leader }
  Arrival { who, seconds: begins + seconds }
}

fn Heat.enter(edit self, atlas: Atlas, who: Size, climb: Climb, wait: Int, trip: ProofOnly<Trip>) {
  proved require climb.is_for(atlas, trip)
  proved require climb.start.junction == climb.goal.junction
    or not (climb.start.is_in_dead_end() or climb.goal.is_in_dead_end())
  claim if succeeds {
    grows_from(@task, old @task) and is_entered(@task, atlas, trip, wait)
  }

  if climb.seconds is some(seconds) and climb.start.junction != climb.goal.junction {
    own = task_for(atlas, climb.start, climb.goal, climb.arrived_by)
    @add_task(who, own, wait + seconds)
    proof enters_by_gates(@task, atlas, climb, trip, wait, own, wait + seconds)
  } else {
    if climb.seconds is some(seconds) { @offer(who, wait + seconds) }
    proof enters_by_climb(@task, atlas, climb, trip, wait)
  }
}

fn Heat.add_task(edit self, who: Size, own: Task, delay: Int) {
  claim grows_from(@task, old @task) and includes(@task, own, delay)

  if own.to_beat is some(seconds) { @offer(who, delay + seconds) }
  @task.starts.append(own.starts.map(gate => Gate { ..gate, seconds: u32(delay + gate.seconds) }))
  @owners.grow_by(own.starts.size, who)

  // Everyone's goals are the same, so only the first driver adds them.
  if @task.goals != own.goals { @task.goals.extend(own.goals) }
}

fn Heat.offer(edit self, who: Size, seconds: Int) {
  if is_sooner(seconds, @task.to_beat) { (@task.to_beat, @leader) = (seconds, who) }
}

// The driver who gets to a start gate's place first.
fn Heat.first_at(self, place: PlaceIndex) -> Size {
  first = @task.starts.find_min_by(gate => (gate.place != place, gate.seconds))
  @owners[first else panic("the search starts at a gate")]
}
