// A set's bitmap and summaries, in either layout.

import ./blocks { Blocks }
import ./layers { Layers }

pub type Bitmap = flat(Layers) | packed(Blocks)

pub fn Bitmap.capacity(self) -> Int {
  match self {
    :flat(layers) => layers.size
    :packed(blocks) => blocks.capacity()
  }
}

// The claims are written in terms of these definitions, which share no code with the bitmap.

pub spec fn Bitmap.is_set(self, cell: Int) -> Bool {
  match self {
    :flat(layers) => layers.is_set(cell)
    :packed(blocks) => blocks.is_set(cell)
  }
}

pub spec fn Bitmap.has_room_for(self, size: Int) -> Bool {
  match self {
    :flat(layers) => layers.size == size
    :packed(blocks) => blocks.in_use.size == (size + 4095) / 4096
  }
}

// How many set cells a plain scan finds below `end`.
pub spec fn Bitmap.count(self, end: Int) -> Int { range_list(0, end).count(cell => @is_set(cell)) }
