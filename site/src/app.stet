import browser
import ./chart { Chart }
import ./easel { Easel }
import ./lands { dividing_line }
import ./survey { Survey }
import ./waterways { paint_dividing_line, paint_water }

fn animate(canvas: HTMLCanvasElement) {
  chart = Chart(1)
  survey = Survey(chart.channels)
  var easel = Easel(canvas)
  loop {
    now = await Window.next_frame()
    brush = easel.begin_frame(chart) else continue
    paint_water(brush, chart, chart.channels.map(channel => F64(channel.width)), survey.bottleneck)
    paint_dividing_line(brush, dividing_line(chart, survey.is_inside), now / 1000.0)
  }
}

view Page() {
  <canvas role="img" aria-label="The chart" on.mount={await animate(element)}></canvas>
}
