// The simulated slide: its tiles, the order in which they're scanned, and the work of stitching
// one.

// Describes one tile. A real one would also say where its pixels are.
pub data Tile { row: u32, column: u32, scanner: u8 }

pub const blank_tile = Tile { row: 0, column: 0, scanner: 0 }

// Returns a number that stands for the tile's pixels, and is different for each place on the slide.
pub fn Tile.fingerprint(self) -> u64 { mix((u64(@row) << 32) | u64(@column)) }

// A scanner goes down the slide, and along each row from left to right.
pub fn Tile.is_scanned_after(self, other: Tile) -> Bool {
  (@row, @column) > (other.row, other.column)
}

// Stands for lining a tile up with its neighbors, and takes a few nanoseconds for each round.
pub fn Tile.align(self, rounds: u32) -> u64 {
  var alignment = @fingerprint()
  for _ in 0..rounds { alignment = mix(alignment) }
  alignment
}

// This is SplitMix64's step, which never gives two inputs the same result.
fn mix(input: u64) -> u64 {
  var bits = input +% 0x9e37_79b9_7f4a_7c15
  bits = (bits ^ (bits >> 30)) *% 0xbf58_476d_1ce4_e5b9
  bits = (bits ^ (bits >> 27)) *% 0x94d0_49bb_1331_11eb
  bits ^ (bits >> 31)
}

// Sums up a set of tiles in a fixed amount of memory, whatever order they come in. Losing or
// repeating tiles changes it, barring a 64-bit coincidence.
pub data Tally { count: Int = 0, checksum: u64 = 0 }

pub fn Tally.add(edit self, tile: Tile) {
  @count += 1
  @checksum +%= tile.fingerprint()
}

pub fn Tally.merge(edit self, other: Tally) {
  @count += other.count
  @checksum +%= other.checksum
}
