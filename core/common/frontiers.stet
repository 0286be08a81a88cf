// The queue of Dijkstra's search, from which the nearest vertex comes out first.

import ./lengths { Length }

pub data Visit { distance: Length, vertex: Int }

pub type Frontier { visits: Heap<Visit> }

pub fn Frontier.new() -> Frontier { Frontier { visits: Heap() } }

pub fn Frontier.push(edit self, distance: Length, vertex: Int) {
  @visits.push(Visit { distance, vertex }, is_nearer)
}

pub fn Frontier.pop(edit self) -> Visit? { @visits.pop(is_nearer) }

pub fn Frontier.clear(edit self) { @visits.clear() }

fn is_nearer(a: Visit, b: Visit) -> Bool { a.distance < b.distance }
