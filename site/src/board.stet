// The picture of the garden. It's a stack of canvases, each repainted only when its part changes.
import browser
import ./editor
import ./game
import ./paint/brushes { Pen, blank_pen }
import ./paint/goat { Goat }
import ./paint/ground { paint_ground }
import ./paint/scene { Scene, paint_scene }
import ./paint/shade { paint_shade }
import ./pointer
import ./survey

const most_pixels = 2200

// How wide the picture is, in the screen's own pixels.
var pixels = 1

live planning_scene = Scene {
  garden: game.level.garden,
  plan: editor.draft,
  selected: editor.selected,
  lawn: survey.outcome,
  doom: :in_reach,
  rope: survey.waiting_rope,
  goat: Goat { mood: :straining, faces_left: survey.waiting_rope.ends_leftward() },
}

fn measure(element: HTMLElement) {
  @pixels = (F64(element.client_width) * window.device_pixel_ratio).to_int_clamped(1, most_pixels)
}

fn layer(id: Str) -> Pen? {
  element = try document.get_element_by_id(id)
  blank_pen(try element.as<HTMLCanvasElement>(), @pixels)
}

pub view Board() {
  task show_ground {
    restart on @pixels, game.level.id

    await next_draw()
    if layer("ground") is some(pen) { paint_ground(pen, game.level.garden, survey.plants) }
  }

  task show_shade {
    restart on @pixels, survey.tether

    await next_draw()
    if layer("shade") is some(pen) { paint_shade(pen, survey.arcs) }
  }

  task show_scene {
    loop {
      now = await Window.next_frame()
      is_still = Window.matches_media("(prefers-reduced-motion: reduce)")
      pen = layer("scene") else continue
      paint_scene(pen, @planning_scene, if is_still { 0.0 } else { now / 1000.0 })
    }
  }

  <div
    class="board"
    class.can-grab={editor.grip is some(grip) and grip != :grass}
    on.pointerdown={pointer.down(event)}
    on.pointermove={pointer.move(event)}
    on.pointerup={pointer.up(event)}
    on.pointercancel={pointer.cancel(event)}
    on.pointerleave={editor.leave()}
    on.mount={ResizeObserver(_ => measure(element)).observe(element)}
  >
    <canvas id="ground"></canvas>
    <canvas id="shade"></canvas>
    <canvas id="scene"></canvas>
  </div>
}
