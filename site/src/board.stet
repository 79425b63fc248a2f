// The picture of the garden, which is a stack of three canvases. The ground and the shade are
// repainted only when they change. The scene is always moving, so it's painted on every frame.
import browser
import ./controls
import ./editor
import ./game
import ./keyboard
import ./paint/brushes { Pen, blank_pen }
import ./paint/gap { paint_gaps }
import ./paint/ground
import ./paint/scene { paint_scene }
import ./paint/shade { paint_shade }
import ./pasture
import ./pointer
import ./staging
import ./survey
import ./words { describe }

const most_pixels = 2200

// A finger needs 44 pixels to scroll by, and a browser gives the picture a touch that misses it by
// up to 16. board.css leaves 4 more than this, so that the slightest zoom doesn't turn drags off.
const narrowest_strip = 44.0 + 16.0

// How wide the picture is, in the screen's own pixels.
var pixels = 1

// Whether the page is zoomed in so far that the picture may leave no strip to scroll by.
var fills_screen = false

fn watch(board: HTMLElement) {
  ResizeObserver(_ => measure(board)).observe(board)
  if window.visual_viewport is some(screen) { screen.on_resize(_ => measure(board)) }
}

fn measure(board: HTMLElement) {
  (width, height) = (F64(board.client_width), F64(board.client_height))
  @pixels = (width * window.device_pixel_ratio).to_int_clamped(1, most_pixels)

  screen = window.visual_viewport else return
  strip = max(screen.width - width, screen.height - height) * screen.scale / 2.0
  @fills_screen = screen.scale > 1.0 and strip < narrowest_strip
}

fn layer(id: Str) -> Pen? {
  element = try document.get_element_by_id(id)
  blank_pen(try element.as<HTMLCanvasElement>(), @pixels)
}

fn paint_ground(pen: Pen) {
  ground.paint_turf(pen)
  if pasture.outing is some(outing) {
    if outing.is_done {
      ground.paint_mown(pen, survey.arcs)
    } else {
      ground.paint_bites(pen, outing.lawn.eaten)
    }

    ground.paint_tufts(pen, outing.lawn.standing, outing.lawn.eaten)
  } else {
    ground.paint_tufts(pen, survey.plants, [])
  }

  for bed in survey.garden.beds { ground.paint_bed(pen, bed) }
  ground.paint_hedge(pen)
}

pub view Board() {
  // A browser that resets its graphics gives each canvas back blank.
  var ground_wipes = 0
  var shade_wipes = 0

  task show_ground {
    restart on @pixels, @ground_wipes, survey.garden, pasture.phase, pasture.mouthfuls

    await next_draw()
    if layer("ground") is some(pen) { paint_ground(pen) }
  }

  task show_shade {
    restart on @pixels, @shade_wipes, survey.tether

    await next_draw()
    if layer("shade") is some(pen) { paint_shade(pen, survey.arcs) }
  }

  task show_scene {
    loop {
      now = await Window.next_frame()
      pen = layer("scene") else continue
      seconds = if pasture.prefers_stillness() { 0.0 } else { now / 1000.0 }
      if staging.measure is some(tape) { tape.paint_line(pen) }
      paint_scene(pen, staging.current, seconds)
      if staging.marks is some(chalk) { chalk.paint(pen) }
      paint_gaps(pen, staging.gaps)
      if staging.measure is some(tape) { tape.paint_ring(pen) }
    }
  }

  <div
    id="board"
    class="board"
    role="application"
    aria-label={describe(editor.draft, game.level.layout(), staging.gaps)}
    tabindex="0"
    class.loose={pasture.phase != :planning}
    class.fills-screen={@fills_screen}
    class.can-grab={controls.can_grab}
    on.keydown={keyboard.press(event)}
    on.blur={controls.end(:focus_left)}
    on.pointerdown={pointer.down(event)}
    on.pointermove={pointer.move(event)}
    on.pointerup={pointer.up(event)}
    on.pointercancel={pointer.cancel(event)}
    on.pointerleave={controls.end(:pointer_left)}
    on.mount={watch(element)}
  >
    <canvas id="ground" on.mount={element.on_contextrestored(_ => @ground_wipes += 1)}></canvas>
    <canvas id="shade" on.mount={element.on_contextrestored(_ => @shade_wipes += 1)}></canvas>
    <canvas id="scene"></canvas>
  </div>
}
