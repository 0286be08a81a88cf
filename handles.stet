// Counts the handles and borders of a triangle surface, finds short loops around them, and cuts the
// mesh open into a disk.

pub module

import ./core/edges { Edge, find_edges }
import ./core/mesh as meshes

pub type Triangle = meshes.Triangle
pub type Mesh = meshes.Mesh
pub type Fault = meshes.Fault
pub type BadCorner = meshes.BadCorner
pub type PinchedEdge = meshes.PinchedEdge

// A mesh that's known to be an orientable surface.
pub type Surface { pub readonly mesh: Mesh, edges: List<Edge> }

pub fn Surface.new(take mesh: Mesh) -> Surface fails Fault {
  meshes.check_corners(mesh)
  edges = find_edges(mesh)
  Surface { mesh, edges }
}
