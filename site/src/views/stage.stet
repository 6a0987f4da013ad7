// The canvas.
import browser
import ../art/scenery
import ../rules/pointer { Finger, Pointer }
import ../state/display
import ../state/hand
import ../state/keys
import ../words
import ./second_click

pub view Stage() {
  var resizes = 0
  var is_zoomed = false

  fn observe(canvas: HTMLCanvasElement) {
    ResizeObserver(_ => @resizes += 1).observe(canvas)
    if window.visual_viewport is some(shown) {
      @is_zoomed = shown.scale > 1.0
      shown.on_resize(_ => @is_zoomed = shown.scale > 1.0)
    }
  }

  task paint {
    restart on display.picture, @resizes

    await next_draw()
    display.picture.draw(document.element("canvas#beach"))
  }

  <canvas
    id="beach"
    role="application"
    tabindex="0"
    aria-label="The beach. {words.verdict(hand.shown.winner())}."
    class.aiming={hand.tool != :move}
    class.grabbable={hand.is_over_cart}
    class.carrying={hand.is_carrying}
    class.zoomed={@is_zoomed}
    on.keydown={keys.on_beach(event)}
    on.pointerdown={
      if event.button == 0 and not second_click.is_too_soon(event) { hand.press(pointer_of(event)) }
    }
    on.pointermove={hand.move(pointer_of(event))}
    on.pointerup={hand.lift(event.id)}
    on.pointercancel={hand.lose(event.id)}
    on.pointerleave={if not event.touch or hand.tool != :ask { hand.leave() }}
    on.mount={observe(element)}
  ></canvas>
}

fn pointer_of(event: PointerEvent) -> Pointer {
  units_per_pixel = scenery.width / event.width
  finger = Finger { x: event.client_x, y: event.client_y, unit: event.width / scenery.width }
  Pointer {
    id: event.id,
    x: event.x * units_per_pixel - scenery.left,
    y: event.y * units_per_pixel - scenery.top,
    cart_scale: scenery.cart_scale(event.width),
    finger: if event.touch { finger } else { none },
  }
}
