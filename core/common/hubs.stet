// A hub is a vertex with so many edges that a search for nearby loops can't afford to look at them
// all whenever it comes near. A cut and a repair avoid that in different ways, so each has its own
// threshold. Changing either would change which loops are found.

// A cut's searches never leave a hub, and so miss the loops through it. Few vertices should count.
pub const cut_hub_threshold = 64

// A repair searches from the hubs first, and its other searches then keep off them. That misses no
// loop, so it does no harm if more vertices count.
pub const repair_hub_threshold = 32
