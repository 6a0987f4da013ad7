// The canvas.
import browser
import ../art/scenery { aim_of, touch_of }
import ../state/clicks
import ../state/display
import ../state/hand
import ../state/keys
import ../words

pub view Stage() {
  var resizes = 0
  var is_zoomed = false

  fn observe(canvas: HTMLCanvasElement) {
    ResizeObserver(_ => @resizes += 1).observe(canvas)
    if window.visual_viewport is some(shown) {
      @is_zoomed = shown.scale > 1.0
      shown.on_resize(_ => @is_zoomed = shown.scale > 1.0)
    }
  }

  task paint {
    restart on display.picture, @resizes

    await next_draw()
    display.picture.draw(document.element("canvas#beach"))
  }

  <canvas
    id="beach"
    role="application"
    tabindex="0"
    aria-label="The beach. {words.verdict(hand.shown.winner())}."
    class.aiming={hand.tool != :move}
    class.grabbable={hand.is_over_cart}
    class.carrying={hand.is_carrying}
    class.zoomed={@is_zoomed}
    on.keydown={keys.on_beach(event)}
    on.pointerdown={
      if event.button == 0 and not clicks.is_too_soon(event.time_stamp) {
        hand.press(event.id, aim_of(event), touch: touch_of(event))
      }
    }
    on.pointermove={hand.move(event.id, aim_of(event), touch_of(event))}
    on.pointerup={hand.lift(event.id)}
    on.pointercancel={hand.lose(event.id)}
    on.pointerleave={if not event.touch or hand.tool != :ask { hand.leave() }}
    on.mount={observe(element)}
  ></canvas>
}
