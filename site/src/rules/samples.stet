// Yarns to try before painting one's own.
import ./fold { Fold }
import ./palette { Dye, Palette, dye }
import ./plan { Gauge, Plan }
import ./yarn { Shade, Yarn, shade_count }

pub table Sample | label: Str {
  rose_garden    | "Rose garden"
  tide_pool      | "Tide pool"
  sherbet        | "Sherbet"
  woodland       | "Woodland"
}

// These fill whichever pots a sample doesn't use.
const spare_dyes = [
  dye("Charcoal", 0x45444d),
  dye("Lavender", 0xb3a2d8),
  dye("Denim", 0x5b7fb0),
  dye("Pumpkin", 0xe2823c),
]

// Each sample is folded to a baby blanket's size, at a width that makes diamonds.
pub fn Sample.plan(self) -> Plan {
  match self {
    :rose_garden => plan_of(
      [
        dye("Cream", 0xf8efdf), dye("Blush", 0xf0b3ae), dye("Berry", 0xb23a5b),
        dye("Sage", 0x8fae8b),
      ],
      [(0, 5), (1, 4), (2, 5), (1, 4), (0, 5), (3, 7)],
      Fold { width: 89, turn: 2, rows: 91 },
    )
    :tide_pool => plan_of(
      [
        dye("Foam", 0xf1f6f2), dye("Aqua", 0x8fd3cf), dye("Navy", 0x1f3a5f), dye("Teal", 0x2b8a94),
        dye("Sand", 0xe9cf9a),
      ],
      [(0, 5), (1, 4), (3, 3), (2, 5), (4, 4)],
      Fold { width: 83, turn: 2, rows: 105 },
    )
    :sherbet => plan_of(
      [
        dye("Lemon", 0xfbe38e), dye("Peach", 0xfbb68a), dye("Raspberry", 0xe8638f),
        dye("Lilac", 0xc3a6e6), dye("Mint", 0xa5e3c4), dye("Milk", 0xfffaf0),
      ],
      [(5, 9), (0, 7), (1, 7), (2, 7), (3, 7), (4, 7)],
      Fold { width: 87, turn: 2, rows: 111 },
    )
    :woodland => plan_of(
      [
        dye("Oat", 0xeadfc8), dye("Moss", 0x7d8f4e), dye("Rust", 0xb5532a), dye("Bark", 0x54402f),
        dye("Honey", 0xdfa93f),
      ],
      [(0, 6), (1, 6), (3, 3), (4, 4), (2, 5), (4, 4), (3, 3)],
      Fold { width: 93, turn: 1, rows: 109 },
    )
  }
}

// Each run is a paint pot and a number of stitches. The third pot is the one to center.
fn plan_of(dyes: [Dye], runs: [(Shade, Int)], fold: Fold) -> Plan {
  Plan {
    palette: Palette { dyes: (dyes + spare_dyes)[..shade_count] },
    yarn: Yarn { cells: runs.flat_map(((shade, length)) => List.filled(length, shade)) },
    fold,
    start: :centered_on(2),
    gauge: Gauge { stitches: 12, rows: 11 },
  }
}
