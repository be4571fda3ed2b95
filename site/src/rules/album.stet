// The player's best take of each piece. Only its presses and its cord are saved, since its picture
// and its score both follow from those.
import json { Json }
import ./cords { CordChoice, restrung }
import ./performance { Performance, Presses, replay }
import ./poi { CordLength }
import ./repertoire { Piece }
import ./score

// This is the shape of what's in players' browsers. The first saves had only the first map, and the
// other two were added beside it so that those still open. Only `best` and `keep` know of this, and
// everything else deals in whole takes.
pub data Album {
  outer_presses_by_piece: Map<Text, List<Int>> = Map(),
  // A take that isn't here has no presses for the partner.
  partner_presses_by_piece: Map<Text, List<Int>> = Map(),
  // A take that isn't here was danced on its piece's own cord.
  cords_by_piece: Map<Text, CordLength> = Map(),
}

pub Album is Json {
  omits_defaults = true
  outer_presses_by_piece as "presses_by_piece"
}

pub data Take { presses: Presses, cord: CordLength }

fn Take.of(dance: Performance) -> Take {
  Take { presses: dance.presses, cord: dance.target.plan.cord }
}

pub fn Take.replayed(self, piece: Piece) -> Performance {
  replay(restrung(piece.figure(), @cord), @presses)
}

// A take gives back its dance on any choice of cord, even one that the piece was refused.
pub proof fn take_replays_the_dance(piece: Piece, choice: CordChoice, dance: Performance) {
  require dance.target == choice.fitted_to(piece.figure()) and dance.ending() is not none

  claim if Take.of(dance).replayed(piece) returns again { again == dance }

  performance.presses_replay_the_dance(dance)
}

pub fn Album.best(self, piece: Piece) -> Take? {
  presses = Presses {
    outer: try @outer_presses_by_piece.get(piece.name),
    partner: @partner_presses_by_piece.get(piece.name) else [],
  }

  Take { presses, cord: @cords_by_piece.get(piece.name) else piece.plan().cord }
}

fn Album.keep(edit self, piece: Piece, kept: Take) {
  presses = kept.presses
  @outer_presses_by_piece[piece.name] = presses.outer
  if presses.partner.is_empty() {
    _ = @partner_presses_by_piece.swap_remove(piece.name)
  } else {
    @partner_presses_by_piece[piece.name] = presses.partner
  }

  if kept.cord == piece.plan().cord {
    _ = @cords_by_piece.swap_remove(piece.name)
  } else {
    @cords_by_piece[piece.name] = kept.cord
  }
}

// Keeps a dance that earned a star, unless there's one already that's as good, on any cord.
pub fn Album.offer(edit self, piece: Piece, dance: Performance) {
  claim every other: Piece { other == piece or @best(other) == (old self).best(other) }

  // A take is only ever replaced by a better one, which has a star.
  claim identical(self, old self)
    or (@best(piece) == Take.of(dance) and merit(dance) >= 70 and dance.ending() == :closed)
  claim if (old self).best(piece) is some(kept) and merit(kept.replayed(piece)) >= merit(dance) {
    identical(self, old self)
  } else if merit(dance) > 0 {
    @best(piece) == Take.of(dance)
  }

  to_beat = @best(piece).map(kept => merit(kept.replayed(piece))) else 0
  if merit(dance) > to_beat { @keep(piece, Take.of(dance)) }
}

fn merit(dance: Performance) -> Int {
  claim result >= 0 and (result > 0) == (score.of(dance) is some(earned) and earned.stars() > 0)
  claim if result > 0 { result == score.of(dance)?.percent_traced }

  earned = score.of(dance) else return 0
  if earned.stars() > 0 { earned.percent_traced } else { 0 }
}
