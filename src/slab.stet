// Checks that each piece can be cut from the slab.
import ./counter { Piece }
import ./geometry { bounds_of }
import ./survey { Slab }

// `piece` is an index into the pieces, and the width and depth are its overall size.
pub data Oversize { piece: Size, width: Int, depth: Int, slab: Slab }

// No two corners are further apart than the slab's sides.
pub spec fn fits_slab(piece: Piece, slab: Slab) -> Bool {
  every one in piece.outline {
    every other in piece.outline {
      one.x - other.x <= slab.width and one.y - other.y <= slab.depth
    }
  }
}

pub fn first_oversize(pieces: [Piece], slab: Slab) -> Oversize? {
  claim if result is none {
    every piece in pieces { fits_slab(piece, slab) }
  }

  claim if result is some(found) {
    found.piece < pieces.size
      and not fits_slab(pieces[found.piece], slab)
      and every i in 0..found.piece { fits_slab(pieces[i], slab) }
  }

  for i, piece in pieces {
    bounds = bounds_of(piece.outline)
    if bounds.width() > slab.width or bounds.depth() > slab.depth {
      return Oversize { piece: i, width: bounds.width(), depth: bounds.depth(), slab }
    }
  }

  none
}
