// Why no driver in a heat can beat its time. None of this is compiled.
part of navigator

spec fn is_bound_for(atlas: Atlas, trip: Trip, wait: Int, seconds: Int?) -> Bool {
  every chart: Chart {
    if chart.backs(atlas) {
      nothing_beats(chart.network, trip, spots.plus(seconds, -wait))
    }
  }
}

spec fn has_run(search: TwoWay, atlas: Atlas, task: Task) -> Bool {
  opaque
  search.has_finished(atlas.tiles, task) and search.unit() == atlas.contents.unit
}

// More drivers may have been added.
spec fn grows_from(later: Task, task: Task) -> Bool {
  opaque
  includes(later, task, 0)
}

// Whoever else is added, the search's time will be one that this driver can't beat.
spec fn is_entered(task: Task, atlas: Atlas, trip: Trip, wait: Int) -> Bool {
  opaque
  every whole: Task {
    every search: TwoWay {
      if grows_from(whole, task) and has_run(search, atlas, whole) {
        is_bound_for(atlas, trip, wait, search.best)
      }
    }
  }
}

proof fn stays_entered(later: Task, task: Task, atlas: Atlas, trip: Trip, wait: Int) {
  require grows_from(later, task), is_entered(task, atlas, trip, wait)
  claim is_entered(later, atlas, trip, wait)
}

proof fn enters_by_climb(task: Task, atlas: Atlas, climb: Climb, trip: Trip, wait: Int) {
  require climb.is_for(atlas, trip)
  require if climb.seconds is some(seconds) { takes_at_most(task.to_beat, wait + seconds) }
  claim is_entered(task, atlas, trip, wait)

  takes_the_climb(atlas, climb, trip)
}

proof fn enters_by_gates(
  task: Task,
  atlas: Atlas,
  climb: Climb,
  trip: Trip,
  wait: Int,
  own: Task,
  delay: Int,
) {
  spec (start, goal) = (climb.start, climb.goal)

  require climb.is_for(atlas, trip), is_task_for(own, atlas, start, goal, climb.arrived_by)
  require not start.is_in_dead_end(), not goal.is_in_dead_end(), start.junction != goal.junction
  require climb.seconds == delay - wait, includes(task, own, delay)

  claim is_entered(task, atlas, trip, wait)

  prove every whole: Task {
    every search: TwoWay {
      if grows_from(whole, task) and has_run(search, atlas, whole) {
        is_bound_for(atlas, trip, wait, search.best)
      }
    }
  } by {
    takes_the_best(atlas, climb, trip, search, whole, own, delay)
  }
}

proof fn cannot_beat_heat(
  chart: Chart,
  atlas: Atlas,
  search: TwoWay,
  task: Task,
  driver: Driver,
  to: JunctionIndex,
  begins: Int,
) {
  require chart.backs(atlas), has_run(search, atlas, task)
  require is_entered(task, atlas, driver.trip_to(to), driver.wait - begins)
  claim driver.is_no_sooner(chart.network, to, spots.plus(search.best, begins))
}
