// The grid of square tiles that a stroke's paint is laid out by.

// A dab measures each pixel from the corner of its tile, so changing this would change how some
// pixels round.
pub const side = 64

// A coat cuts its tiles into bands of this many rows.
pub const band_height = 16

// A patch is the part of a tile that's in one band.
pub const patch_pixels = side * band_height
