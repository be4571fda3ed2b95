// The player's best take of each piece. Only its presses are saved, since its picture and its score
// both follow from those.
import json { Json }
import ./performance { Performance, Presses, replay }
import ./repertoire { Piece }
import ./score

pub data Album {
  // These are the lead's, which are all that a solo has.
  presses_by_piece: Map<Text, List<Int>> = Map(),
  partner_presses_by_piece: Map<Text, List<Int>> = Map(),
}

pub Album is Json { omits_defaults = true }

pub fn Album.presses(self, piece: Piece) -> Presses? {
  Presses {
    lead: try @presses_by_piece.get(piece.name),
    partner: @partner_presses_by_piece.get(piece.name) else [],
  }
}

fn Album.keep(edit self, piece: Piece, presses: Presses) {
  @presses_by_piece[piece.name] = presses.lead
  if presses.partner.is_empty() {
    _ = @partner_presses_by_piece.swap_remove(piece.name)
  } else {
    @partner_presses_by_piece[piece.name] = presses.partner
  }
}

// Keeps a dance that earned a star, unless there's one already that's as good.
pub fn Album.offer(edit self, piece: Piece, dance: Performance) {
  claim every other: Piece {
    other == piece or @presses(other) == (old self).presses(other)
  }

  // A take is only ever replaced by a better one, which has a star.
  claim identical(self, old self)
    or (@presses(piece) == dance.presses and merit(dance) >= 70 and dance.ending() == :closed)
  claim if (old self).presses(piece) is some(kept)
      and merit(replay(dance.target, kept)) >= merit(dance) {
    identical(self, old self)
  } else if merit(dance) > 0 {
    @presses(piece) == dance.presses
  }

  to_beat = @presses(piece).map(kept => merit(replay(dance.target, kept))) else 0
  if merit(dance) > to_beat { @keep(piece, dance.presses) }
}

fn merit(dance: Performance) -> Int {
  claim result >= 0 and (result > 0) == (score.of(dance) is some(earned) and earned.stars() > 0)
  claim if result > 0 { result == score.of(dance)?.percent_traced }

  earned = score.of(dance) else return 0
  if earned.stars() > 0 { earned.percent_traced } else { 0 }
}
