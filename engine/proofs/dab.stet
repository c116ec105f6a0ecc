// Why a dab's margins are wide enough, however F32s round. Each distance that the code works out is
// compared with the same one in F64, whose own rounding is too small to matter.

part of dab

import ./lengths { about_length, cauchy, length_of, moves_little, triangle }

// The distance of a step from a dab's center, once the dab is round.
spec fn Lean.distance(self, across: F64, down: F64) -> F64 {
  opaque

  length_of(@unstretch(across, down).0, @unstretch(across, down).1)
}

spec fn Dab.distance_to(self, x: Extent, y: Extent) -> F64 {
  @lean.distance(F64(x) + 0.5 - @x, F64(y) + 0.5 - @y)
}

spec fn is_rounded(short: F32, long: F64) -> Bool { (F64(short) - long).abs() <= 6.2e-8 }

spec fn are_steps_of(lean: Lean, per_column: Vector, per_row: Vector) -> Bool {
  is_rounded(per_column.u, lean.x / lean.stretch)
    and is_rounded(per_column.v, -lean.y)
    and is_rounded(per_row.u, lean.y / lean.stretch)
    and is_rounded(per_row.v, lean.x)
}

spec fn has_margins(falloff: Falloff, inner: F32, outer: F32) -> Bool {
  reach = F64(falloff.reach)
  -2.0 <= inner <= 6e5
    and outer <= 6.1e5
    and F64(outer) >= reach + 1.8e-6 * reach + 2.5e-4
    and (reach - F64(inner) - 1.5e-6 * reach - 2.5e-4) * F64(falloff.steepness) >= 1.0000002
}

proof fn margins_are_enough(radius: F64, hardness: F64) {
  require 0.5 <= radius <= 5.01e5, 0.0 <= hardness <= 1.0

  spec reach = radius + 0.5
  spec solid = max(hardness * radius - 0.5, 0.0)
  spec margin = margin_for(reach)
  claim 0.99 <= reach - solid <= 5.2e5
  claim has_margins(Falloff(reach, reach - solid), F32(solid - margin), F32(reach + margin))
}

// Measuring in F32

// A point of a tile, as `square_at` or `round_square_at` finds it.
spec fn Footprint.point(self, column: F32, row: F32, is_round: Bool) -> Vector {
  if is_round { return Vector { u: @first.u + column, v: @first.v + row } }
  Vector {
    u: @first.u + column * @per_column.u + row * @per_row.u,
    v: @first.v + column * @per_column.v + row * @per_row.v,
  }
}

spec fn Vector.square(self) -> F32 { @u * @u + @v * @v }

spec fn Vector.length(self) -> F64 { length_of(F64(@u), F64(@v)) }

// Whether a point in F32 is about `distance` from the center.
spec fn Vector.is_at(self, distance: F64) -> Bool {
  @u.abs() <= 6e6
    and @v.abs() <= 6e6
    and 0.0 <= distance <= 9e6
    and (@length() - distance).abs() <= 3e-7 * distance + 1.1e-4
}

// (across, down) is the step to the point, give or take the rounding of its column and row.
proof fn point_is_close(
  dab: Dab,
  corner: Corner,
  column: F32,
  row: F32,
  is_round: Bool,
  across: F64,
  down: F64,
) {
  require 0.0 <= corner.x <= 1.1e6,
    0.0 <= corner.y <= 1.1e6,
    0.0 <= column <= 63.1,
    0.0 <= row <= 63.1
  require if is_round { dab.is_round() }
  require (across - (corner.x - dab.x + F64(column))).abs() <= 4e-6
  require (down - (corner.y - dab.y + F64(row))).abs() <= 4e-6

  claim dab.footprint(corner).point(column, row, is_round).is_at(dab.lean.distance(across, down))

  spec lean = dab.lean
  spec step = (corner.x - dab.x, corner.y - dab.y)
  spec first = if dab.is_round() { step } else { lean.unstretch(step.0, step.1) }
  spec exact = lean.unstretch(across, down)
  spec point = dab.footprint(corner).point(column, row, is_round)
  unstretch_is_linear(lean, step.0, step.1, F64(column), F64(row), across, down)
  if is_round {
    round_axis_is_close(first.0, column, exact.0)
    round_axis_is_close(first.1, row, exact.1)
  } else {
    axis_is_close(
      first.0,
      column,
      row,
      dab.per_column.u,
      dab.per_row.u,
      lean.x / lean.stretch,
      lean.y / lean.stretch,
      exact.0,
    )
    axis_is_close(first.1, column, row, dab.per_column.v, dab.per_row.v, -lean.y, lean.x, exact.1)
  }

  axes_are_close(point, exact.0, exact.1)
}

proof fn unstretch_is_linear(
  lean: Lean,
  x: F64,
  y: F64,
  column: F64,
  row: F64,
  across: F64,
  down: F64,
) {
  require x.abs() <= 2.2e6, y.abs() <= 2.2e6, 0.0 <= column <= 63.2, 0.0 <= row <= 63.2
  require (across - (x + column)).abs() <= 4e-6, (down - (y + row)).abs() <= 4e-6

  spec first = if lean.stretch == 1.0 { (x, y) } else { lean.unstretch(x, y) }
  spec exact = lean.unstretch(across, down)
  claim exact.0.abs() <= 5e6 and exact.1.abs() <= 5e6
  claim (lean.x / lean.stretch).abs() <= 1.002 and (lean.y / lean.stretch).abs() <= 1.002
  claim is_sum(exact.0, first.0, column * (lean.x / lean.stretch), row * (lean.y / lean.stretch))
  claim is_sum(exact.1, first.1, column * -lean.y, row * lean.x)
  claim if lean.stretch == 1.0 {
    is_sum(exact.0, x, column, 0.0) and is_sum(exact.1, y, row, 0.0)
  }
}

spec fn is_sum(total: F64, first: F64, second: F64, third: F64) -> Bool {
  first.abs() <= 5e6 and (total - (first + second + third)).abs() <= 9e-6
}

spec fn is_close(short: F32, long: F64) -> Bool {
  long.abs() <= 5.1e6
    and short.abs() <= 6e6
    and (F64(short) - long).abs() <= 2e-7 * long.abs() + 7.5e-5
}

proof fn round_axis_is_close(first: F64, column: F32, exact: F64) {
  require 0.0 <= column <= 63.1, is_sum(exact, first, F64(column), 0.0)

  claim is_close(F32(first) + column, exact)

  prove first.abs() <= exact.abs() + 65.0
}

proof fn axis_is_close(
  first: F64,
  column: F32,
  row: F32,
  per_column: F32,
  per_row: F32,
  a: F64,
  b: F64,
  exact: F64,
) {
  require 0.0 <= column <= 63.1, 0.0 <= row <= 63.1, a.abs() <= 1.002, b.abs() <= 1.002
  require is_rounded(per_column, a), is_rounded(per_row, b)
  require is_sum(exact, first, F64(column) * a, F64(row) * b)

  claim is_close(F32(first) + column * per_column + row * per_row, exact)

  prove (F64(column * per_column) - F64(column) * a).abs() <= 8e-6
  prove (F64(row * per_row) - F64(row) * b).abs() <= 8e-6
  prove (F64(column) * a).abs() <= 63.5 and (F64(row) * b).abs() <= 63.5

  sum_is_close(first, column * per_column, row * per_row, exact)
}

proof fn sum_is_close(first: F64, p: F32, q: F32, exact: F64) {
  require first.abs() <= 5e6, p.abs() <= 64.0, q.abs() <= 64.0
  require (exact - (first + F64(p) + F64(q))).abs() <= 2.6e-5

  claim is_close(F32(first) + p + q, exact)

  prove first.abs() <= exact.abs() + 129.0
}

proof fn axes_are_close(point: Vector, u: F64, v: F64) {
  require is_close(point.u, u), is_close(point.v, v)

  claim point.is_at(length_of(u, v))

  about_length(u, v)
  about_length(F64(point.u), F64(point.v))
  moves_little(u, v, F64(point.u), F64(point.v), 2.01e-7 * length_of(u, v) + 7.55e-5)
}

proof fn root_is_close(point: Vector, limit: F32) {
  require point.u.abs() <= 6e6, point.v.abs() <= 6e6, 0.0 <= limit <= 7e5

  spec length = point.length()
  claim (F64(point.square().sqrt()) - length).abs() <= 1.3e-7 * length + 1e-6
  claim if point.square() < limit * limit {
    limit > 0.0 and length <= F64(limit) * 1.0000001 + 1e-6
  }

  claim point.square() < limit * limit or length >= F64(limit) * 0.9999999 - 1e-6
}

// Pixels

spec fn Falloff.is_beyond(self, distance: F64) -> Bool {
  distance >= F64(@reach) + 5e-7 * F64(@reach) + 1.2e-4
}

spec fn Dab.is_within(self, distance: F64) -> Bool {
  distance <= F64(@inner) + 7e-7 * F64(@falloff.reach) + 1.2e-4
}

proof fn strength_follows_distance(dab: Dab, x: Extent, y: Extent) {
  claim if dab.falloff.is_beyond(dab.distance_to(x, y)) { dab.misses(x, y) }
  claim if dab.is_within(dab.distance_to(x, y)) {
    identical(dab.strength_at(x, y), dab.falloff.core)
  }

  spec is_round = dab.is_round() and not dab.may_spill
  spec point = dab.footprint(Corner(x, y)).point(F32(x % side), F32(y % side), is_round)
  corner_and_column(x, dab.x)
  corner_and_column(y, dab.y)
  point_is_close(
    dab,
    Corner(x, y),
    F32(x % side),
    F32(y % side),
    is_round,
    F64(x) + 0.5 - dab.x,
    F64(y) + 0.5 - dab.y,
  )
  prove identical(dab.strength_at(x, y), dab.falloff.at(point.square().sqrt()))
  falloff_follows_distance(dab, point, dab.distance_to(x, y))
  no_strength_no_share(dab, dab.strength_at(x, y), x, y)
}

proof fn corner_and_column(x: Extent, pen: F64) {
  require pen.abs() <= 1e6

  spec corner = F64(x - x % side) + 0.5
  spec center = F32(x % side / 4 * 4) + 1.5
  claim 0.0 <= corner <= 1.1e6 and 0.0 <= F32(x % side) <= 63.1 and 0.0 <= center <= 63.1
  claim (F64(x) + 0.5 - pen - (corner - pen + F64(F32(x % side)))).abs() <= 4e-6
  claim (F64(x) + 0.5 - pen - (corner - pen + F64(center))).abs() <= 1.5001
}

proof fn falloff_follows_distance(dab: Dab, point: Vector, distance: F64) {
  require point.is_at(distance)

  spec strength = dab.falloff.at(point.square().sqrt())
  claim if dab.falloff.is_beyond(distance) { strength.abs() <= 1e-10 }
  claim if dab.is_within(distance) { identical(strength, dab.falloff.core) }

  spec root = point.square().sqrt()
  root_is_close(point, 0.0)
  if dab.falloff.is_beyond(distance) { fades_out(dab.falloff, root) }
  if dab.is_within(distance) { is_solid(dab.falloff, dab.inner, dab.outer, root) }
}

proof fn fades_out(falloff: Falloff, distance: F32) {
  require falloff.reach < distance <= 1e7

  claim falloff.at(distance).abs() <= 1e-10
}

proof fn is_solid(falloff: Falloff, inner: F32, outer: F32, distance: F32) {
  require has_margins(falloff, inner, outer), 0.0 <= distance <= 1e7
  require F64(distance) <= F64(inner) + 1.3e-6 * F64(falloff.reach) + 2.4e-4

  claim identical(falloff.at(distance), falloff.core)

  prove identical(((falloff.reach - distance) * falloff.steepness).clamp(0.0, 1.0), F32(1.0))
}

pub proof fn no_strength_no_share(dab: Dab, strength: F32, x: Extent, y: Extent) {
  claim if strength.abs() <= 1e-10 { dab.share_for(strength, x, y) == 0 }
}

// Blocks

proof fn block_follows_distance(dab: Dab, x: Extent, y: Extent) {
  spec square = dab.square_to_block(x, y)
  claim square < dab.block_limits().0 or dab.falloff.is_beyond(dab.distance_to(x, y))
  claim if square < dab.block_limits().1 { dab.is_within(dab.distance_to(x, y)) }

  spec corner = Corner(x, y)
  spec column = F32(x % side / 4 * 4) + 1.5
  spec row = F32(y % side / 4 * 4) + 1.5
  spec across = corner.x - dab.x + F64(column)
  spec down = corner.y - dab.y + F64(row)
  spec point = dab.footprint(corner).point(column, row, false)
  corner_and_column(x, dab.x)
  corner_and_column(y, dab.y)
  point_is_close(dab, corner, column, row, false, across, down)
  no_step_gets_longer(dab.lean, F64(x) + 0.5 - dab.x, F64(y) + 0.5 - dab.y, across, down)
  prove identical(square, point.square())
  limits_follow_distance(dab, point, dab.lean.distance(across, down), dab.distance_to(x, y))
}

proof fn limits_follow_distance(dab: Dab, point: Vector, to_block: F64, to_pixel: F64) {
  require point.is_at(to_block), (to_pixel - to_block).abs() <= 2.125, 0.0 <= to_pixel <= 1e7

  claim point.square() < dab.block_limits().0 or dab.falloff.is_beyond(to_pixel)
  claim if point.square() < dab.block_limits().1 { dab.is_within(to_pixel) }

  about_length(F64(point.u), F64(point.v))
  root_is_close(point, dab.outer + block_radius)
  root_is_close(point, max(dab.inner - block_radius, 0.0))
  prove dab.inner <= dab.falloff.reach
  prove F64(dab.outer + block_radius) >= F64(dab.falloff.reach) * 1.0000017 + 2.129
  prove 0.0 <= point.length() <= 9e6
  prove point.square() < dab.block_limits().0
    or point.length() >= F64(dab.falloff.reach) * 1.0000015 + 2.128
  prove if point.square() < dab.block_limits().1 {
    point.length() <= F64(dab.inner) + 2e-7 * F64(dab.falloff.reach) - 2.128
  }
}

proof fn no_step_gets_longer(lean: Lean, x: F64, y: F64, across: F64, down: F64) {
  require x.abs() <= 2.2e6,
    y.abs() <= 2.2e6,
    (x - across).abs() <= 1.5001,
    (y - down).abs() <= 1.5001

  claim (lean.distance(x, y) - lean.distance(across, down)).abs() <= 2.125
  claim 0.0 <= lean.distance(x, y) <= 1e7

  spec from = lean.unstretch(x, y)
  spec to = lean.unstretch(across, down)
  spec step = lean.unstretch(x - across, y - down)
  prove from.0.abs() <= 5e6 and from.1.abs() <= 5e6 and to.0.abs() <= 5e6 and to.1.abs() <= 5e6
  prove (from.0 - to.0 - step.0).abs() <= 1e-7 and (from.1 - to.1 - step.1).abs() <= 1e-7
  short_step(lean, x - across, y - down)
  about_length(from.0, from.1)
  near_points(from.0, from.1, to.0, to.1, step.0, step.1)
}

proof fn near_points(x: F64, y: F64, u: F64, v: F64, a: F64, b: F64) {
  require x.abs() <= 5e6, y.abs() <= 5e6, u.abs() <= 5e6, v.abs() <= 5e6
  require a.abs() <= 4.0, b.abs() <= 4.0, a * a + b * b <= 4.502
  require (x - u - a).abs() <= 1e-7, (y - v - b).abs() <= 1e-7

  claim (length_of(x, y) - length_of(u, v)).abs() <= 2.125

  about_length(x, y)
  about_length(u, v)
  nearly_as_short(a, b, x - u, y - v)
  nearly_as_short(-a, -b, u - x, v - y)
  triangle(x, y, u, v, 2.123)
  triangle(u, v, x, y, 2.123)
}

proof fn nearly_as_short(a: F64, b: F64, x: F64, y: F64) {
  require a.abs() <= 4.0, b.abs() <= 4.0, a * a + b * b <= 4.503
  require (x - a).abs() <= 1e-6, (y - b).abs() <= 1e-6

  claim x * x + y * y <= 4.505
}

proof fn short_step(lean: Lean, x: F64, y: F64) {
  require x.abs() <= 1.5001, y.abs() <= 1.5001

  spec step = lean.unstretch(x, y)
  claim step.0.abs() <= 4.0 and step.1.abs() <= 4.0 and step.0 * step.0 + step.1 * step.1 <= 4.502

  spec along = x * lean.x + y * lean.y
  prove (
    along * along + step.1 * step.1 - (x * x + y * y) * (lean.x * lean.x + lean.y * lean.y)
  ).abs() <= 1e-9
  prove step.0 * step.0 <= along * along + 1e-6
}

// The area

spec fn is_all_beyond(
  canvas: UnsignedRect,
  area: UnsignedRect,
  pen_x: F64,
  pen_y: F64,
  lean: Lean,
  reach: F64,
) -> Bool {
  opaque

  every x: Extent {
    every y: Extent {
      if canvas.has(x, y) and not area.has(x, y) {
        lean.distance(F64(x) + 0.5 - pen_x, F64(y) + 0.5 - pen_y) >= reach + 0.8 * margin_for(reach)
      }
    }
  }
}

proof fn nothing_spills(dab: Dab, pen: Sample, reach: F64, canvas: UnsignedRect) {
  require 0.99 <= reach <= 5.1e5, identical(dab.falloff.reach, F32(reach))
  require identical(dab.x, pen.x), identical(dab.y, pen.y)
  require dab.may_spill or is_all_beyond(canvas, dab.area, pen.x, pen.y, dab.lean, reach)

  claim dab.keeps_to_its_area(canvas)

  prove dab.falloff.is_beyond(reach + 0.8 * margin_for(reach))
  prove every x: Extent {
    every y: Extent {
      if not dab.may_spill and canvas.has(x, y) and not dab.area.has(x, y) { dab.misses(x, y) }
    }
  } by {
    strength_follows_distance(dab, x, y)
  }
}

proof fn box_is_enough(
  pen: Sample,
  lean: Lean,
  reach: F64,
  wide: F64,
  tall: F64,
  canvas: UnsignedRect,
) {
  require 0.99 <= reach <= 5.1e5
  require identical(
    (wide, tall),
    if lean.stretch == 1.0 { (1.0, 1.0) } else { lean.rough_extents() },
  )

  spec edges = edges_around(pen, reach * wide, reach * tall)
  spec area = pixels_within(edges, canvas)
  spec margin = margin_for(reach) * lean.stretch
  claim is_close_call(edges, margin) or is_all_beyond(canvas, area, pen.x, pen.y, lean, reach)

  extents_are_lengths(lean, wide, tall)
  prove 0.9 <= reach * wide <= 6e11 and 0.9 <= reach * tall <= 6e11 and 2e-4 <= margin <= 2e6
  prove every x: Extent {
    every y: Extent {
      if not is_close_call(edges, margin) and canvas.has(x, y) and not area.has(x, y) {
        lean.distance(F64(x) + 0.5 - pen.x, F64(y) + 0.5 - pen.y) >= reach + 0.8 * margin_for(reach)
      }
    }
  } by {
    outside_the_edges(x, pen.x, reach * wide, margin)
    outside_the_edges(y, pen.y, reach * tall, margin)
    outside_the_ellipse(lean, reach, wide, tall, F64(x) + 0.5 - pen.x, F64(y) + 0.5 - pen.y)
  }
}

spec fn is_extent(extent: F64, along: F64, across: F64, stretch: F64) -> Bool {
  0.99 <= extent <= 1.01 * stretch
    and (along * stretch) * (along * stretch) + across * across
      <= (extent * 1.000000001) * (extent * 1.000000001)
}

proof fn extents_are_lengths(lean: Lean, wide: F64, tall: F64) {
  require identical(
    (wide, tall),
    if lean.stretch == 1.0 { (1.0, 1.0) } else { lean.rough_extents() },
  )

  claim is_extent(wide, lean.x, lean.y, lean.stretch)
    and is_extent(tall, lean.y, lean.x, lean.stretch)

  extent_is_length(lean.y, lean.x, lean.stretch)
}

proof fn extent_is_length(along: F64, across: F64, stretch: F64) {
  require along.abs() <= 1.001,
    across.abs() <= 1.001,
    (along * along + across * across - 1.0).abs() <= 1e-12
  require 1.0 <= stretch <= 1.1e6

  spec square = (along * stretch) * (along * stretch) + across * across
  claim is_extent(square.sqrt(), along, across, stretch)
}

// A pixel that's outside two edges is clear of the dab's side, unless an edge is a close call.
proof fn outside_the_edges(x: Extent, pen: F64, half: F64, margin: F64) {
  require pen.abs() <= 1e6, 0.9 <= half <= 6e11, 2e-4 <= margin <= 2e6

  spec low = pen - half + 0.5
  spec high = 0.5 - pen - half
  claim if x < edge_of(low) and not (low - low.floor() <= margin) {
    (F64(x) + 0.5 - pen).abs() >= half + 0.99 * margin
  }

  claim if max_distance > x >= -edge_of(high) and not (high - high.floor() <= margin) {
    (F64(x) + 0.5 - pen).abs() >= half + 0.99 * margin
  }

  if x < edge_of(low) and not (low - low.floor() <= margin) { edge_is_floor(low, x + 1, margin) }

  if max_distance > x >= -edge_of(high) and not (high - high.floor() <= margin) {
    edge_is_floor(high, -x, margin)
  }
}

proof fn edge_is_floor(edge: F64, pixel: Position, margin: F64) {
  require -1e12 <= edge <= 1.1e6, -max_distance < pixel <= edge_of(edge)
  require 2e-4 <= margin <= 2e6, not (edge - edge.floor() <= margin)

  claim edge >= -1.1e6 and margin <= 1.01 and F64(pixel) + margin <= edge + 1e-7

  prove edge >= -1.1e6
  prove F64(pixel) <= F64(edge_of(edge)) + 1e-8

  is_past(F64(pixel), edge.floor(), margin, edge)
}

proof fn is_past(pixel: F64, floor: F64, margin: F64, edge: F64) {
  require pixel.abs() <= 2e6, floor.abs() <= 2e6, 0.0 <= margin <= 2e6, edge.abs() <= 2e6
  require pixel <= floor + 3e-8, edge - floor > margin

  claim pixel + margin <= edge + 1e-7
}

proof fn outside_the_ellipse(lean: Lean, reach: F64, wide: F64, tall: F64, x: F64, y: F64) {
  require 0.99 <= reach <= 5.1e5, x.abs() <= 2.2e6, y.abs() <= 2.2e6
  require is_extent(wide, lean.x, lean.y, lean.stretch),
    is_extent(tall, lean.y, lean.x, lean.stretch)

  spec margin = margin_for(reach) * lean.stretch
  claim if x.abs() >= reach * wide + 0.99 * margin or y.abs() >= reach * tall + 0.99 * margin {
    lean.distance(x, y) >= reach + 0.8 * margin_for(reach)
  }

  spec point = lean.unstretch(x, y)
  stretches_back(lean, x, y)
  if x.abs() >= reach * wide + 0.99 * margin {
    past_the_extent(point.0, point.1, lean.x * lean.stretch, -lean.y, x, wide, reach, lean.stretch)
  } else if y.abs() >= reach * tall + 0.99 * margin {
    past_the_extent(point.0, point.1, lean.y * lean.stretch, lean.x, y, tall, reach, lean.stretch)
  }
}

proof fn stretches_back(lean: Lean, x: F64, y: F64) {
  require x.abs() <= 2.2e6, y.abs() <= 2.2e6

  spec point = lean.unstretch(x, y)
  claim point.0.abs() <= 5e6 and point.1.abs() <= 5e6
  claim (point.0 * (lean.x * lean.stretch) + point.1 * -lean.y - x).abs() <= 2e-6
  claim (point.0 * (lean.y * lean.stretch) + point.1 * lean.x - y).abs() <= 2e-6

  prove (point.0 * lean.stretch - (x * lean.x + y * lean.y)).abs() <= 1e-8
  prove (x * (lean.x * lean.x + lean.y * lean.y) - x).abs() <= 1e-6
  prove (y * (lean.x * lean.x + lean.y * lean.y) - y).abs() <= 1e-6
}

// `step` is the dot product of (u, v) and (a, b), whose length is `extent`.
proof fn past_the_extent(
  u: F64,
  v: F64,
  a: F64,
  b: F64,
  step: F64,
  extent: F64,
  reach: F64,
  stretch: F64,
) {
  require u.abs() <= 5e6, v.abs() <= 5e6, a.abs() <= 2e6, b.abs() <= 2e6, step.abs() <= 2.2e6
  require 0.99 <= reach <= 5.1e5, 1.0 <= stretch <= 1.1e6, 0.99 <= extent <= 1.01 * stretch
  require a * a + b * b <= (extent * 1.000000002) * (extent * 1.000000002)
  require (u * a + v * b - step).abs() <= 2e-6
  require step.abs() >= reach * extent + 0.99 * (margin_for(reach) * stretch)

  claim length_of(u, v) >= reach + 0.8 * margin_for(reach)

  about_length(u, v)
  cauchy(u, v, a, b, length_of(u, v) + 1e-7, extent * 1.000000002)
  prove margin_for(reach) * stretch >= 0.98 * margin_for(reach) * extent
  divides_out(length_of(u, v), reach, extent)
}

proof fn divides_out(length: F64, reach: F64, extent: F64) {
  require 0.0 <= length <= 9e6, 0.99 <= reach <= 5.1e5, 0.99 <= extent <= 2e6
  require (length + 1e-7) * extent * 1.0000001 >= (reach + 0.9 * margin_for(reach)) * extent

  claim length >= reach + 0.8 * margin_for(reach)
}
