// Downloads the picture of the dance that has just ended.
import browser
import icons { Icon }
import widgets/toasts
import ../game
import ../paint/print

fn save_picture() {
  title = game.title
  if await print.make(game.current.dance, title).blob("image/png") is some(png) {
    Files.download(File([png], "{title}.png", type: "image/png"))
  } else {
    toasts.show("This browser couldn't make the picture.", kind: :error)
  }
}

pub view SaveButton() {
  <button on.click={await save_picture()}><Icon name={icons.download}/>"Save picture"</button>
}
