// What a pattern asks for at one place. Shapes are laid over each other like paper cutouts, and
// each is given as a depth: how far the place is inside it, which is negative outside.

// These run from the most open to the densest.
pub type Ground = open | net | veil | dense

pub const far: F32 = 99

// `outline` is the distance to the nearest outline that shows.
pub data Mark { ground: Ground = :net, outline: F32 = far }

pub fn Mark.add_shape(edit self, depth: F32, ground: Ground) {
  if depth > 0 { self = Mark { ground, outline: depth } } else { @add_line(-depth) }
}

// A patch is a shape with no outline.
pub fn Mark.add_patch(edit self, depth: F32, ground: Ground) {
  if depth > 0 { self = Mark { ground } }
}

pub fn Mark.add_line(edit self, distance: F32) { @outline = min(@outline, distance) }
