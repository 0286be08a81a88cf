// A surface with its borders filled in, on which loops can be cut and capped one after another.
//
// Triangle t has the sides 3t, 3t + 1 and 3t + 2, and all of a component's triangles are wound like
// its first. So each edge is two sides that run in opposite directions. Cutting never renumbers a
// side, though it may move one to a copy of its vertex.

import ../surface/anatomy { Anatomy }
import ../surface/components
import ../surface/edges { Edge, corner_at }
import ../surface/mesh { Mesh, Triangle }
import ../surface/orientation

// `twin` is the side that runs back along the same edge.
pub data Side { from: Int, twin: Int, cost: F64 }

// `exit` is any side that leaves the vertex, if a triangle uses it. A centre has no origin.
pub data Vertex { origin: Int?, exit: Int? }

// The caller's triangles and vertices come first. Next come the fillers, which are the fans that
// close the borders, and then whatever closing loops has added.
pub type Shell {
  pub readonly sides: List<Side>,
  pub readonly vertices: List<Vertex>,
  // Each triangle's component.
  components: List<Int>,
  // Whether each of the caller's triangles had to be reversed.
  is_flipped: List<Bool>,
  own_vertex_count: Size,
  filler_vertex_count: Size,
  filler_triangle_count: Size,
}

pub fn triangle_of(side: Int) -> Int { side / 3 }

pub fn sides_of(triangle: Int) -> [Int; 3] { [3 * triangle, 3 * triangle + 1, 3 * triangle + 2] }

fn next_side(side: Int) -> Int {
  if side % 3 == 2 { side - 2 } else { side + 1 }
}

fn wound(corners: Triangle, is_flipped: Bool) -> Triangle {
  if is_flipped { [corners[0], corners[2], corners[1]] } else { corners }
}

// There's a cost for each edge.
pub fn Shell.new(mesh: Mesh, anatomy: Anatomy, costs: [F64]) -> Shell {
  Anatomy { edges, orientation, borders } = anatomy
  var shell = Shell {
    sides: [],
    vertices: List.filled_by(mesh.vertex_count, vertex => Vertex { origin: vertex, exit: none }),
    components: orientation.components,
    is_flipped: orientation.is_flipped,
    own_vertex_count: mesh.vertex_count,
    filler_vertex_count: borders.size,
    filler_triangle_count: borders.sum(border => border.edges.size),
  }

  for triangle, corners in mesh.triangles {
    for from in wound(corners, orientation.is_flipped[triangle]) {
      shell.vertices[from].exit = shell.sides.size
      shell.sides.push(Side { from, twin: 0, cost: 0.0 })
    }
  }

  for number, edge in edges {
    side = shell.side_along(edge, edge.first)
    shell.sides[side].cost = costs[number]
    if edge.second is some(second) { shell.join(side, shell.side_along(edge, second)) }
  }

  for border in borders {
    _ = shell.cap(border.edges.map(number => shell.side_along(edges[number], edges[number].first)))
  }

  shell
}

pub fn Shell.triangle_count(self) -> Size { @components.size }

pub fn Shell.component_of(self, side: Int) -> Int { @components[triangle_of(side)] }

// The vertex that a side leads to.
pub fn Shell.end_of(self, side: Int) -> Int { @sides[next_side(side)].from }

pub fn Shell.is_centre(self, vertex: Int) -> Bool { @vertices[vertex].origin is none }

// The caller's vertex that one came from.
pub fn Shell.origin_of(self, vertex: Int) -> Int {
  @vertices[vertex].origin else panic("no loop or border passes a centre")
}

// A side that leaves a vertex.
pub fn Shell.exit_of(self, vertex: Int) -> Int {
  @vertices[vertex].exit else panic("a triangle uses the vertex")
}

// Whether each side still leads to the next. Closing a loop may have cut them apart.
pub fn Shell.is_ring(self, sides: [Int]) -> Bool {
  for at, side in sides {
    if @end_of(side) != @sides[sides[(at + 1) % sides.size]].from { return false }
  }

  true
}

// The next side that leaves the same vertex.
fn Shell.turn(self, side: Int) -> Int { next_side(@sides[side].twin) }

fn Shell.corners_of(self, triangle: Int) -> Triangle {
  [a, b, c] = sides_of(triangle)
  [@sides[a].from, @sides[b].from, @sides[c].from]
}

fn Shell.side_along(self, edge: Edge, triangle: Int) -> Int {
  corners = @corners_of(triangle)
  3 * triangle + corner_at(corners, if edge.rises_in(corners) { edge.low } else { edge.high })
}

// Makes two sides into one edge, which has the first one's cost.
fn Shell.join(edit self, side: Int, twin: Int) {
  @sides[side].twin = twin
  @sides[twin].twin = side
  @sides[twin].cost = @sides[side].cost
}

// Gives a ring of sides new twins, in a fan of triangles around a new centre, which it returns.
fn Shell.cap(edit self, ring: [Int]) -> Int {
  centre = @vertices.size
  first = @triangle_count()
  for side in ring {
    rim = @sides.size
    for from in [@end_of(side), @sides[side].from, centre] {
      @sides.push(Side { from, twin: 0, cost: 0.0 })
    }

    @components.push(@component_of(side))
    @join(side, rim)
  }

  for at in 0..ring.size {
    @join(sides_of(first + at)[2], sides_of(first + (at + 1) % ring.size)[1])
  }

  @vertices.push(Vertex { origin: none, exit: sides_of(first)[2] })
  centre
}

// The vertices that closing a loop has added.
pub data Closing { centres: [Int; 2], copies: List<Duplicate> }

pub data Duplicate { vertex: Int, source: Int }

// Cuts along a ring of sides that visits no vertex twice, and caps both of the holes.
pub fn Shell.close(edit self, ring: [Int]) -> Closing {
  twins = ring.map(side => @sides[side].twin)
  var closing = Closing { centres: [@cap(ring), @cap(twins.reversed())], copies: [] }
  for at, twin in twins {
    closing.copies.push(@split_vertex(twin, ring[(at + 1) % ring.size]))
  }

  closing
}

// Two sides leave one vertex, but in different fans. This moves a fan to a copy of the vertex. It's
// the smaller one, so that a vertex with many edges can be split often.
fn Shell.split_vertex(edit self, first: Int, second: Int) -> Duplicate {
  var a = @turn(first), b = @turn(second)
  while a != first and b != second { (a, b) = (@turn(a), @turn(b)) }
  (moved, kept) = if a == first { (first, second) } else { (second, first) }

  vertex = @sides[kept].from
  duplicate = @vertices.size
  @vertices[vertex].exit = kept
  @vertices.push(Vertex { origin: @vertices[vertex].origin, exit: moved })
  for side in @sides_from(duplicate).list() { @sides[side].from = duplicate }
  Duplicate { vertex: duplicate, source: vertex }
}

// Goes once around a vertex.
pub type Exits { shell: read Shell, first: Int?, upcoming: Int? }

pub Exits is Iterator {
  fn next(edit self) -> Int? {
    side = try @upcoming
    following = @shell.turn(side)
    @upcoming = if following == @first { none } else { following }
    side
  }
}

pub fn Shell.sides_from(self, vertex: Int) -> Exits {
  exit = @vertices[vertex].exit
  Exits { shell: self, first: exit, upcoming: exit }
}

// What the caller gets back: a mesh, and the origin of each of its vertices.
pub data Capped { mesh: Mesh, origins: List<Int?> }

// The number that a centre has once the fillers are gone.
pub fn Shell.final_number(self, vertex: Int) -> Int {
  if vertex < @own_vertex_count { vertex } else { vertex - @filler_vertex_count }
}

// Takes the fillers out, and gives the caller's triangles their own winding again.
pub fn Shell.to_mesh(self) -> Capped {
  own_count = @is_flipped.size
  first_cap = own_count + @filler_triangle_count
  var numbers = List.filled_by(@vertices.size, vertex => @final_number(vertex))

  // Of a vertex's copies, the one on the border takes its number, so the borders stay as they were.
  for filler in own_count..first_cap {
    vertex = @corners_of(filler)[0]
    numbers.swap(vertex, @origin_of(vertex))
  }

  var triangles = List<Triangle>()
  for triangle in 0..@triangle_count() {
    if own_count <= triangle < first_cap { continue }
    [a, b, c] = wound(@corners_of(triangle), triangle < own_count and @is_flipped[triangle])
    triangles.push([numbers[a], numbers[b], numbers[c]])
  }

  var origins = @vertices.map(vertex => vertex.origin)
  origins.remove_range(@own_vertex_count, @own_vertex_count + @filler_vertex_count)
  Capped { mesh: Mesh { vertex_count: origins.size, triangles }, origins }
}
