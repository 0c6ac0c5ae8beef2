// Finds routes that are equally quick, but leave a driver with different bans to obey.
part of navigator

// The answer's route, and then one that's as quick for each other place that a driver could arrive
// at. They stop at one that arrives with no ban to obey, since no other has a better way on.
pub fn Navigator.ties(edit self, atlas: Atlas, trip: Trip) -> List<Itinerary> {
  from atlas
  proved require @suits(atlas)
  claim @suits(atlas)

  // Each is legal, and none could be quicker. There's at least one if any route is legal.
  claim every chart: Chart {
    if succeeds and chart.backs(atlas) {
      nothing_beats(chart.network, trip, result.first()?.seconds) and every itinerary in result {
        is_route(chart.network, trip, itinerary) and itinerary.seconds == result[0].seconds
      }
    }
  }

  first = @answer(atlas, trip).itinerary else return []
  var routes: List<Itinerary> = [first]

  // Only a crossing has bans, and then it has no dead ends.
  (start, goal) = (locate(atlas, trip.from), locate(atlas, trip.to))
  if goal.is_in_dead_end() or not goal.is_at_end() { return routes }
  own = goal.strand.place_at(goal.position)
  if atlas.last_place(own) == own { return routes }

  (from, to) = (start.label(), goal.label())
  climb = Climb.of(atlas, start, goal, trip.arrived_by)
  if climb.start.junction == climb.goal.junction { return routes }

  var task = task_for(atlas, climb.start, climb.goal, climb.arrived_by)
  @search.run(atlas, task)  // That's the answer's search, so it has finished already.
  var places = @search.passage() else panic("the answer came by a passage")
  task.to_beat = sum(@search.best, 1)
  while places.last() != own {
    invariant @suits(atlas) and routes.first()?.seconds == first.seconds

    task.goals.retain(gate => gate.place != places.last())
    @search.run(atlas, task)
    places = @search.passage() else break

    var legs = copy climb.first_legs
    add_middle(atlas, climb.start, climb.goal, climb.arrived_by, places, edit legs)
    routes.push(checked(atlas, trip, from, to, legs, first.seconds))
  }

  routes
}
