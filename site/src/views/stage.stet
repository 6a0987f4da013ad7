// The canvas.
import browser
import ../art/picture { Picture }
import ../state/editor
import ../words

pub view Stage() {
  live picture = Picture { beach: editor.beach }
  var resizes = 0

  task paint {
    restart on @picture, @resizes

    await next_draw()
    @picture.draw(document.element("canvas#beach"))
  }

  <canvas
    id="beach"
    role="img"
    aria-label="The beach. {words.verdict(editor.beach.winner())}."
    on.mount={ResizeObserver(_ => @resizes += 1).observe(element)}
  ></canvas>
}
