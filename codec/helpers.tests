import ./block { Block, Extent }
import ./image { Colour }

pub fn block_of(columns: Extent, rows: Extent, colours: [Colour; 16]) -> Block {
  Block(columns, rows, (across, down) => colours[4 * down + across])
}

pub fn plain_distance(a: Colour, b: Colour) -> Int {
  [(a.red, b.red), (a.green, b.green), (a.blue, b.blue)].sum(((x, y)) => (Int(x) - y).pow(2))
}
