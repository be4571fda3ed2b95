// The repertoire. Each piece is an outline until the player lights it with a take of their own.
import browser
import ../game
import ../paint/brush { Brush }
import ../paint/film
import ../paint/guide
import ../paint/palette
import ../rules/performance { Performance }
import ../rules/repertoire { Piece }
import ../rules/score
import ./canvases
import ./verdict { Stars }

const thumbnail_pixels = 240

pub view Gallery() {
  <nav aria-label="Figures">
    for piece in Piece.all.filter(listed => not listed.plan().is_duet()) { <Tile piece={piece}/> }
    <h3>"Duets"</h3>
    for piece in Piece.all.filter(listed => listed.plan().is_duet()) { <Tile piece={piece}/> }
  </nav>
}

view Tile(piece: Piece) {
  live saved = game.best_takes.best(piece)
  live best = @saved.map(kept => kept.replayed(piece))
  live stars = stars_for(@best)

  <button
    class="plain"
    id="piece-{piece.name}"
    aria-current={game.piece == piece}
    on.click={game.choose(piece)}
  >
    <canvas
      aria-hidden="true"
      key={(@saved, canvases.losses)}
      on.mount={paint(element, piece, @best)}
    ></canvas>
    {piece.title}
    <Stars count={@stars}/>
  </button>
}

fn stars_for(best: Performance?) -> Int {
  dance = best else return 0
  score.of(dance)?.stars() else 0
}

fn paint(canvas: HTMLCanvasElement, piece: Piece, best: Performance?) {
  if best is some(dance) {
    film.develop(canvas, thumbnail_pixels, dance.target.plan, dance.poses)
  } else {
    target = piece.figure()
    colors = palette.of(target.plan.form)
    guide.draw_outline(Brush(canvas, thumbnail_pixels), target.value, colors, 14.0, 0.5)
  }
}
