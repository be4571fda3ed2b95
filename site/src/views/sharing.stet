// The address names the figure that's on the stage, so a link to it is all that a friend needs.
import browser
import icons { Icon }
import router
import widgets/toasts
import ../game
import ../rules/figure { Figure }
import ../rules/notation
import ../rules/repertoire { Piece }

task follow_link {
  restart on router.url

  linked = router.query("figure") else return
  if linked == game.link_name { return }
  if Piece.from_name(linked) is some(piece) {
    game.choose(piece)
  } else if checked(linked) is some(target) {
    game.choose_own(target)
  } else {
    game.choose(:lotus)
    toasts.show("That link's figure can't be danced, so here is the Lotus.", kind: :warning)
  }
}

// Anyone can write a link, so its routine is checked like any other.
fn checked(written: Str) -> Figure? {
  Figure.check(try notation.parse(written)) catch _ { return none }
}

fn copy_link() {
  if await Clipboard.write(window.location.href) {
    toasts.show("Copied a link to this figure.", kind: :success)
  } else {
    toasts.show("This browser wouldn't copy it. The link is in the address bar.", kind: :warning)
  }
}

pub view ShareButton() {
  <button on.click={await copy_link()}><Icon name={icons.link}/>"Copy link"</button>
}
