// Routes can be reversed and put end to end, and walls keep them off the dead pixels.
part of routes

proof fn route_shows(cuts: Cuts, route: Route, from: Point, to: Point) {
  require route.joins(cuts, from, to)
  claim are_joined(cuts, from, to)
}

pub proof fn joins_itself(cuts: Cuts, pixel: Point) {
  claim are_joined(cuts, pixel, pixel)

  route_shows(cuts, Route { pixels: [pixel] }, pixel, pixel)
}

pub proof fn step_joins(cuts: Cuts, from: Point, to: Point) {
  require is_open(cuts, from, to)
  claim are_joined(cuts, from, to)

  route_shows(cuts, Route { pixels: [from, to] }, from, to)
}

pub proof fn joins_back(cuts: Cuts, from: Point, to: Point) {
  require are_joined(cuts, from, to)
  claim are_joined(cuts, to, from)

  prove every route: Route {
    if route.joins(cuts, from, to) { are_joined(cuts, to, from) }
  } by {
    spec back = route.pixels.reversed()
    prove every i in 1..back.size { is_open(cuts, back[i - 1], back[i]) } by {
      prove is_open(cuts, route.pixels[back.size - i - 1], route.pixels[back.size - i])
    }

    route_shows(cuts, Route { pixels: back }, to, from)
  }
}

pub proof fn joins_through(cuts: Cuts, from: Point, middle: Point, to: Point) {
  require are_joined(cuts, from, middle), are_joined(cuts, middle, to)
  claim are_joined(cuts, from, to)

  prove every first: Route {
    if first.joins(cuts, from, middle) { are_joined(cuts, from, to) }
  } by {
    prove every second: Route {
      if second.joins(cuts, middle, to) { are_joined(cuts, from, to) }
    } by {
      spec whole = first.pixels + second.pixels[1..]
      prove every i in 1..whole.size { is_open(cuts, whole[i - 1], whole[i]) } by {
        spec j = i - first.pixels.size + 1
        if j > 0 { prove is_open(cuts, second.pixels[j - 1], second.pixels[j]) }
      }

      route_shows(cuts, Route { pixels: whole }, from, to)
    }
  }
}

proof fn route_stays_live(cuts: Cuts, dead: Dead, pixels: [Point], at: Int) {
  require cuts.has_walls(dead), 0 <= at < pixels.size
  require every i in 1..pixels.size { is_open(cuts, pixels[i - 1], pixels[i]) }
  decreases at
  claim dead.has(pixels[at].x, pixels[at].y) == dead.has(pixels[0].x, pixels[0].y)

  if at > 0 { route_stays_live(cuts, dead, pixels, at - 1) }
}

// No route leads from a live pixel to a dead one, so none passes through one.
pub proof fn stays_live(cuts: Cuts, dead: Dead, from: Point, to: Point) {
  require cuts.has_walls(dead), are_joined(cuts, from, to)
  claim dead.has(from.x, from.y) == dead.has(to.x, to.y)

  prove every route: Route {
    if route.joins(cuts, from, to) { dead.has(from.x, from.y) == dead.has(to.x, to.y) }
  } by {
    route_stays_live(cuts, dead, route.pixels, route.pixels.size - 1)
  }
}
