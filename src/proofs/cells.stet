// Why the cuts give each site just what's nearest to it.
part of cells

// Any third half-plane can be measured from the corner of two others.
proof fn measure_from_corner(
  before: HalfPlane,
  after: HalfPlane,
  corner: Corner,
  half: HalfPlane,
  spot: Corner,
) {
  require is_corner(corner, before, after)
  claim beyond(half, spot) * corner.scale
    == turn(before, half) * beyond(after, spot)
      + turn(half, after) * beyond(before, spot)
      + spot.scale * beyond(half, corner)
}

proof fn corner_is_on_both(before: HalfPlane, after: HalfPlane, corner: Corner) {
  require is_corner(corner, before, after)
  claim beyond(before, corner) == 0 and beyond(after, corner) == 0
}

// How fast one measure changes along a line fixes how fast another does.
proof fn change_along(line: HalfPlane, one: HalfPlane, other: HalfPlane, from: Corner, to: Corner) {
  require beyond(line, from) == 0 and beyond(line, to) == 0
  claim turn(line, one) * (beyond(other, to) * from.scale - beyond(other, from) * to.scale)
    == turn(line, other) * (beyond(one, to) * from.scale - beyond(one, from) * to.scale)
}

// A wall that leaves a half-plane turns left onto its line, and one that enters it turns left off.
proof fn crossing_turns_left(wall: Wall, next: Wall, inside: HalfPlane) {
  require follows(next, wall.inside) and wall.start.scale > 0
  require beyond(wall.inside, wall.start) == 0 and beyond(next.inside, wall.start) <= 0
  claim if beyond(inside, wall.start) < 0 <= beyond(inside, next.start) {
    turn(wall.inside, inside) > 0
  }

  claim if beyond(inside, next.start) < 0 <= beyond(inside, wall.start) {
    turn(inside, wall.inside) > 0
  }

  corner_is_on_both(wall.inside, next.inside, next.start)
  change_along(wall.inside, inside, next.inside, wall.start, next.start)

  // Taking the two lines in the other order reverses the turn.
  prove turn(inside, wall.inside) == -turn(wall.inside, inside)
}

// A new corner lies between two old ones, so it's inside any half-plane that they're both in.
proof fn crossing_is_between(
  before: HalfPlane,
  after: HalfPlane,
  corner: Corner,
  kept: Corner,
  lost: Corner,
  half: HalfPlane,
) {
  require is_corner(corner, before, after)
    and corner.scale > 0
    and kept.scale > 0
    and lost.scale > 0
  require (beyond(before, kept) == 0
      and beyond(before, lost) == 0
      and beyond(after, kept) < 0 <= beyond(after, lost))
    or (beyond(after, kept) == 0
      and beyond(after, lost) == 0
      and beyond(before, kept) < 0 <= beyond(before, lost))
  require beyond(half, kept) <= 0 and beyond(half, lost) <= 0
  claim beyond(half, corner) <= 0

  measure_from_corner(before, after, corner, half, kept)
  measure_from_corner(before, after, corner, half, lost)
}

// Any half-plane that had all of the old corners has all of the new ones.
spec fn is_smaller(kept: [Wall], walls: [Wall]) -> Bool {
  every half: HalfPlane {
    if is_within(walls, half) { is_within(kept, half) }
  }
}

// A cut keeps some of the old walls' lines, and adds only its own.
spec fn is_from(wall: Wall, walls: [Wall], inside: HalfPlane, neighbor: Size) -> Bool {
  (wall.inside == inside and wall.neighbor == neighbor) or any earlier in walls {
    wall.inside == earlier.inside and wall.neighbor == earlier.neighbor
  }
}

spec fn is_cut_corner(corner: Corner, walls: [Wall], inside: HalfPlane) -> Bool {
  beyond(inside, corner) <= 0 and every half: HalfPlane {
    if is_within(walls, half) { beyond(half, corner) <= 0 }
  }
}

// The line that the cut cell is following when the walk comes to the old corner at `at`.
spec fn line_into(walls: [Wall], at: Int, inside: HalfPlane) -> HalfPlane {
  if walls.size == 0 { return inside }
  (before, here) = if 0 < at < walls.size { (at - 1, at) } else { (walls.size - 1, 0) }
  if beyond(inside, walls[here].start) < 0 { walls[before].inside } else { inside }
}

// The walls lead from one line to another.
spec fn is_open_chain(walls: [Wall], from: HalfPlane, to: HalfPlane) -> Bool {
  if walls.size == 0 { return from == to }
  follows(walls[0], from) and is_chain(walls) and walls[walls.size - 1].inside == to
}

// All that `cut` needs to know about one of the old walls.
proof fn cut_step(walls: [Wall], at: Int, inside: HalfPlane) {
  require is_convex(walls) and 0 <= at < walls.size

  spec wall = walls[at]
  spec next = walls[(at + 1) % walls.size]
  spec starts_inside = beyond(inside, wall.start) < 0
  spec ends_inside = beyond(inside, next.start) < 0
  claim if starts_inside {
    follows(wall, line_into(walls, at, inside)) and is_cut_corner(wall.start, walls, inside)
  } else {
    line_into(walls, at, inside) == inside
  }

  claim line_into(walls, at + 1, inside) == if ends_inside { wall.inside } else { inside }
  claim every corner: Corner {
    if (starts_inside and not ends_inside and is_corner(corner, wall.inside, inside))
        or (ends_inside and not starts_inside and is_corner(corner, inside, wall.inside)) {
      corner.scale > 0 and is_cut_corner(corner, walls, inside)
    }
  }

  crossing_turns_left(wall, next, inside)
  prove every corner: Corner {
    if starts_inside and not ends_inside and is_corner(corner, wall.inside, inside) {
      corner.scale > 0 and is_cut_corner(corner, walls, inside)
    }
  } by {
    prove every half: HalfPlane {
      if is_within(walls, half) { beyond(half, corner) <= 0 }
    } by {
      crossing_is_between(wall.inside, inside, corner, wall.start, next.start, half)
    }
  }

  prove every corner: Corner {
    if ends_inside and not starts_inside and is_corner(corner, inside, wall.inside) {
      corner.scale > 0 and is_cut_corner(corner, walls, inside)
    }
  } by {
    prove every half: HalfPlane {
      if is_within(walls, half) { beyond(half, corner) <= 0 }
    } by {
      crossing_is_between(inside, wall.inside, corner, next.start, wall.start, half)
    }
  }
}

// No corner is nearer to the rival than to the site.
spec fn is_clear_of(walls: [Wall], site: Point, rival: Point) -> Bool {
  is_within(walls, nearer_half(site, rival))
}

// No rival beyond the range is nearer to any corner.
spec fn is_reach(range: Int, site: Point, walls: [Wall]) -> Bool {
  every rival: Point {
    if (rival.x - site.x).abs() > range or (rival.y - site.y).abs() > range {
      is_clear_of(walls, site, rival)
    }
  }
}

proof fn far_rivals_miss(site: Point, walls: [Wall], farthest: Int, root: Int) {
  require is_convex(walls) and root >= 0 and farthest < (root + 1) * (root + 1)
  require every wall in walls {
    any spot: Point {
      is_rounded(spot, wall.start) and spot.distance_squared(site) <= farthest
    }
  }

  claim is_reach(2 * (root + 2), site, walls)

  prove every rival: Point {
    if (rival.x - site.x).abs() > 2 * (root + 2) or (rival.y - site.y).abs() > 2 * (root + 2) {
      is_clear_of(walls, site, rival)
    }
  } by {
    prove every at, wall in walls { beyond(nearer_half(site, rival), wall.start) <= 0 } by {
      prove every spot: Point {
        if is_rounded(spot, wall.start) and spot.distance_squared(site) <= farthest {
          beyond(nearer_half(site, rival), wall.start) <= 0
        }
      } by {
        far_rival_misses(site, rival, nearer_half(site, rival), wall.start, spot, root)
      }
    }
  }
}

spec fn squared(x: Int, y: Int) -> Int { x * x + y * y }

proof fn far_rival_misses(
  site: Point,
  rival: Point,
  half: HalfPlane,
  corner: Corner,
  spot: Point,
  root: Int,
) {
  require is_halfway(half, site, rival) and corner.scale > 0 and is_rounded(spot, corner)
  require root >= 0 and squared(spot.x - site.x, spot.y - site.y) < (root + 1) * (root + 1)
  require (rival.x - site.x).abs() > 2 * (root + 2) or (rival.y - site.y).abs() > 2 * (root + 2)
  claim beyond(half, corner) <= 0

  // From here on, everything is measured from the site, and multiplied by the corner's scale.
  scale = corner.scale
  (corner_x, corner_y) = (corner.x - site.x * scale, corner.y - site.y * scale)
  (rival_x, rival_y) = (rival.x - site.x, rival.y - site.y)
  rounding_adds_little(corner_x, corner_y, spot.x - site.x, spot.y - site.y, scale, root)
  squares_grow(2 * (root + 2), max(rival_x.abs(), rival_y.abs()))
  prove 4 * (root + 2) * (root + 2) <= squared(rival_x, rival_y)
  within_half_the_distance(corner_x, corner_y, rival_x, rival_y, scale)
}

proof fn squares_grow(low: Int, high: Int) {
  require low.abs() <= high
  claim low * low <= high * high
}

proof fn rounding_adds_little(exact_x: Int, exact_y: Int, x: Int, y: Int, scale: Int, root: Int) {
  require scale > 0 and root >= 0 and squared(x, y) < (root + 1) * (root + 1)
  require -scale <= 2 * (x * scale - exact_x) <= scale
    and -scale <= 2 * (y * scale - exact_y) <= scale
  claim 4 * squared(exact_x, exact_y) <= 4 * (root + 2) * (root + 2) * (scale * scale)

  prove x.abs() <= root and y.abs() <= root

  squares_grow(2 * exact_x, (2 * x.abs() + 1) * scale)
  squares_grow(2 * exact_y, (2 * y.abs() + 1) * scale)
}

proof fn within_half_the_distance(x: Int, y: Int, rival_x: Int, rival_y: Int, scale: Int) {
  require scale > 0 and 4 * squared(x, y) <= squared(rival_x, rival_y) * (scale * scale)
  claim 2 * (rival_x * x + rival_y * y) <= scale * squared(rival_x, rival_y)

  prove squared(rival_x * scale - 2 * x, rival_y * scale - 2 * y) >= 0
}

// What's true of a cell all the while that it's being cut.
spec fn is_on_the_way(walls: [Wall], site: Point, sites: [Point], frame: Bounds) -> Bool {
  walls.size > 0
    and is_convex(walls)
    and (every wall in walls { has_reason(wall, site, sites, frame) })
    and is_smaller(walls, walls_of(frame))
}

// A half-plane that has all of a convex polygon's corners has all of the polygon.
proof fn corners_decide(walls: [Wall], half: HalfPlane, spot: Point) {
  require walls.size > 0 and is_convex(walls) and is_within(walls, half) and encloses(walls, spot)
  claim holds(half, spot)

  turns_back_somewhere(walls, half)
  at = farthest_corner(walls, half)
  before = walls[if at == 0 { walls.size - 1 } else { at - 1 }].inside
  wall = walls[at]
  exact = Corner { x: spot.x, y: spot.y, scale: 1 }
  measure_from_corner(before, wall.inside, wall.start, half, exact)
  mul_nonnegative(turn(before, half), -beyond(wall.inside, exact))
  mul_nonnegative(turn(half, wall.inside), -beyond(before, exact))
  prove beyond(half, exact) * wall.start.scale <= 0
}

// No rival can cut off every corner, since the site itself is among them.
proof fn site_keeps_a_corner(
  walls: [Wall],
  site: Point,
  rival: Point,
  sites: [Point],
  frame: Bounds,
) {
  require frame.holds(site) and is_on_the_way(walls, site, sites, frame) and rival != site
  claim any wall in walls { beyond(nearer_half(site, rival), wall.start) < 0 }

  if is_clear_of(walls, rival, site) { corners_decide(walls, nearer_half(rival, site), site) }
}

// The corner where the walk stops heading out of the half-plane.
spec fn farthest_corner(walls: [Wall], half: HalfPlane) -> Int {
  range_list(0, walls.size).find_where(at => turns_back_at(walls, half, at)) else 0
}

spec fn turns_back_at(walls: [Wall], half: HalfPlane, at: Int) -> Bool {
  0 <= at < walls.size
    and turn(walls[if at == 0 { walls.size - 1 } else { at - 1 }].inside, half) >= 0
    and turn(half, walls[at].inside) >= 0
}

// A walk that only turns left, and closes up, can't keep heading one way.
proof fn turns_back_somewhere(walls: [Wall], half: HalfPlane) {
  require walls.size > 0 and is_convex(walls)
  claim any at in 0..walls.size { turns_back_at(walls, half, at) }

  if every at in 0..walls.size { not turns_back_at(walls, half, at) } {
    last = walls.size - 1
    prove every at in 0..walls.size {
      turn(walls[at].inside, half) * turn(walls[0].inside, half) > 0
    } by {
      keeps_heading(walls, half, 0, at)
      keeps_heading(walls, half, at, last)
    }

    turns_less_than_half(walls, half, last)
  }
}

proof fn keeps_heading(walls: [Wall], half: HalfPlane, from: Int, to: Int) {
  require 0 <= from <= to < walls.size
    and every at in 0..walls.size { not turns_back_at(walls, half, at) }
  claim if turn(walls[from].inside, half) >= 0 { from == to or turn(walls[to].inside, half) > 0 }

  if from < to { keeps_heading(walls, half, from, to - 1) }
}

proof fn turns_less_than_half(walls: [Wall], half: HalfPlane, to: Int) {
  require is_chain(walls) and 0 < to < walls.size
  require every at in 0..walls.size {
    turn(walls[at].inside, half) * turn(walls[0].inside, half) > 0
  }

  claim turn(walls[0].inside, walls[to].inside) > 0

  if to > 1 {
    turns_less_than_half(walls, half, to - 1)
    turns_add(walls[0].inside, walls[to - 1].inside, walls[to].inside, half)
  }
}

proof fn turns_add(first: HalfPlane, second: HalfPlane, third: HalfPlane, half: HalfPlane) {
  require turn(first, second) > 0 and turn(second, third) > 0
  require turn(second, half) * turn(first, half) > 0 and turn(third, half) * turn(first, half) > 0
  claim turn(first, third) > 0

  prove turn(first, third) * turn(second, half)
    == turn(first, second) * turn(third, half) + turn(second, third) * turn(first, half)
}

proof fn clear_of_all_is_exact(walls: [Wall], site: Point, sites: [Point], frame: Bounds) {
  require frame.low.x <= frame.high.x and frame.low.y <= frame.high.y
  require is_on_the_way(walls, site, sites, frame)
    and every rival in sites { is_clear_of(walls, site, rival) }
  claim is_exact_cell(walls, site, sites, frame)

  prove every spot: Point {
    if encloses(walls, spot) { frame.holds(spot) and is_nearest(site, sites, spot) }
  } by {
    prove every rival in sites { spot.distance_squared(site) <= spot.distance_squared(rival) } by {
      corners_decide(walls, nearer_half(site, rival), spot)
    }
  }
}
