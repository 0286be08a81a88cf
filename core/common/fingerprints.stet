// Tells what a loop goes around, by looking at nothing but its own edges.
//
// Each edge gets a fingerprint, and a loop's is the sum of its edges'. They're chosen so that every
// triangle's is blank, and so two loops that together outline some triangles have the same one.
// Others only do by chance. A cut and a repair each choose their own:
// - A cut's, in cut/crowded/edge_prints.stet, are also blank for the loops that it already has. A
//   chance match can only make its loops longer, so they have 64 bits, from a fixed seed.
// - A repair's, in repair/side_prints.stet, keep up as the surface is cut and capped. A chance
//   match would leave a tunnel open, so they have 128 bits, from a hash of the surface.

pub data Fingerprint<size> { words: [u64; size] = [0; size] }

// The sum is an exclusive or, so an edge that's used twice cancels out.
pub fn Fingerprint.plus(self, other: Fingerprint<size>) -> Fingerprint<size> {
  var words = @words
  for at in 0..size { words[at] ^= other.words[at] }
  Fingerprint { words }
}

pub fn Fingerprint.is_blank(self) -> Bool { @words.all(word => word == 0) }
