// Keeps a canvas as sharp as its screen, and starts each frame from a saved copy of the backdrop.
import browser
import ./backdrop { paint_backdrop }
import ./brush { Brush }
import ./chart { Chart }

pub type Easel { canvas: HTMLCanvasElement, backdrop: HTMLCanvasElement, chart_number: Int? = none }

pub fn Easel.new(canvas: HTMLCanvasElement) -> Easel {
  backdrop = document.create_element("canvas")

  // A browser that resets its graphics gives each canvas back blank, in its own time. The next
  // frame then finds the size wrong, and so paints everything afresh.
  for either in [canvas, backdrop] { either.on_contextrestored(_ => canvas.width = 0) }
  Easel { canvas, backdrop }
}

// Returns none if the canvas has no room on the screen.
pub fn Easel.begin_frame(edit self, chart: Chart) -> Brush? {
  (width, height) = (pixels(@canvas.client_width), pixels(@canvas.client_height))
  if width == 0 or height == 0 { return none }
  if @chart_number != chart.number or @canvas.width != width or @canvas.height != height {
    for canvas in [@canvas, @backdrop] {
      canvas.width = width
      canvas.height = height
    }

    paint_backdrop(try Brush.on(@backdrop), chart)
    @chart_number = chart.number
  }

  pen = try @canvas.get_context("2d")
  pen.reset_transform()

  // The backdrop may be blank during a reset, and the last frame mustn't show through it.
  pen.clear_rect(0, 0, width, height)
  pen.draw_image(@backdrop, 0, 0)
  Brush.on(@canvas)
}

fn pixels(length: Int) -> Int {
  (F64(length) * window.device_pixel_ratio).to_int_clamped(0, 8192)
}
