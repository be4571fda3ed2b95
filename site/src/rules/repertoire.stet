// The figures that the page asks for: twelve solos and then six duets, each from the easiest to the
// hardest.
import ./figure { Figure }
import ./notation
import ./routine { Routine }

pub table Piece | title: Str   | written: Str {
  lotus         | "Lotus"      | "single.LLLLLPPPPPPP.6.180.inward.5.4"
  lily          | "Water Lily" | "single.LLLPPPPPPLLL.4.190.inward.5.3"
  dragonfly     | "Dragonfly"  | "twofold.LLLLLLLPPPPP.6.170.outward.6.3"
  lantern       | "Lantern"    | "twofold.LLLLLLLLLPPP.6.190.outward.6.9"
  clover        | "Clover"     | "threefold.LLLLLPPP.4.190.outward.3.9"
  iris          | "Iris"       | "threefold.LLPPPPPP.7.165.inward.3.3"
  rose          | "Wild Rose"  | "fivefold.LLLLLPPP.4.180.outward.5.3"
  star          | "Star Anise" | "fivefold.LLLLLPPP.4.200.inward.5.3"
  dogwood       | "Dogwood"    | "fourfold.LLPPPP.9.150.inward.8.9"
  camellia      | "Camellia"   | "fivefold.LLLPPPPP.6.180.outward.5.3"
  frost         | "Frost"      | "sixfold.LPPP.10.180.inward.6.4"
  dahlia        | "Dahlia"     | "fivefold.LLPPPPPP.8.180.outward.5.9"
  orchid        | "Orchid"     | "single.LLLPPPPPPPPP.4.190.inward.5.6.PPPPPPLLLPPP"
  magnolia      | "Magnolia"   | "twofold.LLLLLPPPPPPP.6.180.outward.7.5.PPPPPPPPPLLL"
  trillium      | "Trillium"   | "threefold.LLPPPPPP.4.190.inward.5.4.LLPPPPPP"
  poppy         | "Poppy"      | "fourfold.LLPPPP.9.180.outward.4.8.LLPPLL"
  jasmine       | "Jasmine"    | "fivefold.LLPPPPPP.3.195.inward.4.6.PPPPLLPP"
  columbine     | "Columbine"  | "fivefold.LLLPPPPP.6.180.inward.5.3.LLLLLPPP"
}

pub fn Piece.plan(self) -> Routine { notation.must_parse(@written) }

// These get the same check as anyone else's routine.
pub fn Piece.figure(self) -> Frozen<Figure> {
  Frozen.of(Figure.check(@plan()) catch _ { panic("a piece tangles or doesn't close") })
}

pub fn Piece.next(self) -> Piece? { Piece.all.get(Int(self) + 1) }
