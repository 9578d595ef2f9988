// Cuts an outline into triangles. A line sweeps over it from left to right, and stops at each
// corner to cut off what it can of the part behind it. Unlike a search for ears, that takes about n
// log n comparisons whatever the shape.
import ./cuts { Piece }
import ./outline { Outline }

// Returns none if the outline crosses itself, or touches itself other than at repeats, along seams
// and at shared corners. Where seams leave a point out of order, a side that arrives there is given
// another of the corners at that point.
pub fn cut(outline: Outline) -> List<Piece>? {
  claim if result is some(pieces) { pieces.size == outline.size() - 2 }

  all = List.filled_by(outline.size(), i => i)
  corners = all.filter(corner => not is_repeated(outline, corner))
  var sweep = Sweep { outline, links: all.map(corner => Link { corner }) }
  for corner in corners { sweep.cut_repeats_after(corner) }

  in_order = corners.sorted_by(corner => outline.rank(corner))
  for stop in in_order.chunks_by(corner => outline.rank(corner)) {
    sweep.stop_at(stop) catch Tangled(_) { return none }
  }

  // There are too few if seams or shared corners divide the inside.
  if sweep.pieces.size != outline.size() - 2 { return none }

  take sweep.pieces
}

fn is_repeated(outline: Outline, corner: Int) -> Bool {
  outline.rank(corner) == outline.rank((corner + 1) % outline.size())
}

type Tangled {}

// A corner of what's still uncut, with the links on either side of it. Link n is corner n, and
// those past the last corner are copies that `split` makes.
type Link { corner: Int, previous: Int = 0, next: Int = 0 }

// The inside is on a side's left. So one that runs to the right is a floor, with the inside above
// it, and one that runs to the left is a ceiling.
type Side {
  from: Int,
  to: Int,

  // For a floor, the link that the line passed last between it and its ceiling.
  latest: Int,
}

type Sweep {
  outline: read Outline,
  links: List<Link>,

  // The sides that the line meets, from the bottom up. Floors and ceilings take turns.
  sides: List<Side> = [],
  pieces: List<Piece> = [],
}

// Joins the corner to the next that isn't repeated. Each repeat on the way gets a triangle of no
// area.
fn Sweep.cut_repeats_after(edit self, corner: Int) {
  var next = (corner + 1) % @outline.size()
  while is_repeated(@outline, next) {
    repeat = (next + 1) % @outline.size()
    @pieces.push(Piece { a: corner, b: next, c: repeat })
    next = repeat
  }

  @join(corner, next)
}

// Moves the line past a point, given the corners that are there.
fn Sweep.stop_at(edit self, corners: [Int]) {
  (low, high) = @ending_at(corners[0])
  starting = @starting_at(corners)

  // Two floors in a row would mean that the outline winds around twice, or backward.
  for i, side in starting {
    if @is_floor(side) != ((low + i) % 2 == 0) { fail Tangled {} }
  }

  // These go counterclockwise around the point, from straight down.
  around = starting + @sides[low..high].reversed()
  @sides.replace_range(low, high, starting)
  if @crosses_side_below(low) or @crosses_side_below(low + starting.size) { fail Tangled {} }

  if corners.size > 1 { @untangle(around, point: @outline.rank(corners[0])) }

  is_inside_below = low % 2 == 1
  if is_inside_below {
    var facing_down = around[around.size - 1].from
    if low == high {
      facing_down = @split(facing_down, @sides[low - 1].latest)
      @cut_behind(facing_down)
    }

    @sides[low - 1].latest = facing_down
  }

  for corner in corners { @cut_behind(corner) }
}

// The range of sides that end at the corner's point. Fails if a side passes through it.
fn Sweep.ending_at(self, corner: Int) -> (Int, Int) {
  low = @sides.partition_point(side => @height_over(side, corner) > 0)
  var high = low
  while high < @sides.size and @height_over(@sides[high], corner) == 0 {
    if @outline.rank(@right_end(@sides[high])) != @outline.rank(corner) { fail Tangled {} }
    high += 1
  }

  (low, high)
}

// The sides whose left ends are these corners, from the bottom up.
fn Sweep.starting_at(self, corners: [Int]) -> List<Side> {
  var found = List<Side>()
  for corner in corners {
    (from, to) = (@links[@links[corner].previous].corner, @links[@links[corner].next].corner)
    if @is_left_of(corner, from) { found.push(Side { from, to: corner, latest: corner }) }
    if @is_left_of(corner, to) { found.push(Side { from: corner, to, latest: corner }) }
  }

  found.sort_with((lower, upper) => {
    height = @height_over(lower, @right_end(upper))

    // A seam has the inside on both sides of it, so it's a ceiling with a floor on top.
    height > 0 or (height == 0 and @is_floor(upper) and not @is_floor(lower))
  })

  found
}

// Sides are neighbors before they cross, so it's enough to ask this of each new pair of neighbors.
fn Sweep.crosses_side_below(self, at: Int) -> Bool {
  0 < at < @sides.size
    and @straddles(@sides[at], @sides[at - 1])
    and @straddles(@sides[at - 1], @sides[at])
}

fn Sweep.straddles(self, side: Side, other: Side) -> Bool {
  @height_over(other, side.from) * @height_over(other, side.to) < 0
}

// Seams that share a point can be written in any order. This pairs each side that leaves the point
// with the next one around it, which arrives, so that each corner has a wedge of the inside to
// itself.
fn Sweep.untangle(edit self, around: [Side], point: Int) {
  var pairs = List<(Int, Int)>()
  for i, side in around {
    if @outline.rank(side.from) == point {
      pairs.push((@links[around[(i + 1) % around.size].to].previous, side.from))
    }
  }

  for (from, to) in pairs { @join(from, to) }
}

// A corner that juts to the left divides the inside in two. This cuts from it to a link behind the
// line, and returns the corner's copy for the lower half.
fn Sweep.split(edit self, corner: Int, behind: Int) -> Int {
  (corner_copy, behind_copy) = (@links.size, @links.size + 1)
  @links.push(Link { corner })
  @links.push(Link { corner: @links[behind].corner })
  @join(@links[corner].previous, corner_copy)
  @join(corner_copy, behind_copy)
  @join(behind_copy, @links[behind].next)
  @join(behind, corner)
  corner_copy
}

// Cuts off the link's neighbors on both sides, for as long as they're convex and behind the line.
// No other corner can be in such a triangle, as it would have cut there first.
fn Sweep.cut_behind(edit self, link: Int) {
  while @cut_off(@links[link].previous, @links[link].corner) {}
  while @cut_off(@links[link].next, @links[link].corner) {}
}

// Cuts off a link's triangle, if it has some area and doesn't reach past the corner `stop`.
fn Sweep.cut_off(edit self, link: Int, stop: Int) -> Bool {
  Link { corner, previous, next } = @links[link]
  (a, b, c) = (@links[previous].corner, corner, @links[next].corner)
  if [a, b, c].any(each => @is_left_of(stop, each)) or @outline.turn(a, b, c) <= 0 { return false }

  @pieces.push(Piece { a, b, c })
  @join(previous, next)
  true
}

fn Sweep.join(edit self, from: Int, to: Int) {
  @links[from].next = to
  @links[to].previous = from
}

fn Sweep.is_left_of(self, a: Int, b: Int) -> Bool { @outline.rank(a) < @outline.rank(b) }

fn Sweep.is_floor(self, side: Side) -> Bool { @is_left_of(side.from, side.to) }

fn Sweep.right_end(self, side: Side) -> Int {
  if @is_floor(side) { side.to } else { side.from }
}

// 1 if the corner is above the side's line, -1 if it's below, and 0 if it's on it.
fn Sweep.height_over(self, side: Side, corner: Int) -> Int {
  turn = @outline.turn(side.from, side.to, corner)
  if @is_floor(side) { turn } else { -turn }
}
