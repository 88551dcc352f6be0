// The chart: a canvas, with the places' names and a button for each channel laid over it.
import browser
import icons { Icon }
import ./chart { chart_height, chart_width, place_names }
import ./easel { Easel }
import ./lands { dividing_line }
import ./motion { at_rest }
import ./network { Channel }
import ./picture { paint_game }
import ./point { Point }
import ./session
import ./words

live line = dividing_line(session.game.chart, session.game.winter.survey.is_inside)

pub view Board() {
  <div class="board {session.game.winter.turn().name}">
    <canvas
      role="img"
      aria-label="A chart of the islands. The icebreaker is at {place_names[session.game.winter.icebreaker]}."
      class.is-pointing={session.pointed is some(at) and can_choose(at)}
      on.mount={await animate(element)}
      on.pointermove={session.point_at(channel_under(event))}
      on.pointerleave={session.point_at(none)}
      on.click={if channel_under(event) is some(at) { session.choose(at) }}
    ></canvas>
    for place, spot in session.game.chart.spots key place {
      <span
        class="place"
        class.is-occupied={place == session.game.winter.icebreaker}
        aria-hidden="true"
        style.--along={spot.x / chart_width}
        style.--across={spot.y / chart_height}
      >
        {place_names[place]}
      </span>
    }
    for at, channel in session.game.winter.channels key at { <Marker at={at} channel={channel}/> }
  </div>
}

view Marker(at: Int, channel: Channel) {
  live middle = session.game.chart.course(at).middle()

  <button
    class="plain marker"
    class.is-allowed={can_choose(at)}
    class.is-pointed={session.pointed == at}
    class.is-locked={channel.width == 0}
    class.is-lockable={can_choose(at) and session.game.winter.deed(channel) == :lock}
    class.in-bottleneck={session.game.winter.survey.bottleneck.has(at)}
    style.--along={@middle.x / chart_width}
    style.--across={@middle.y / chart_height}
    aria-label={words.channel_label(channel)}
    tabindex={if can_choose(at) { 0 } else { -1 }}
    on.pointerenter={session.point_at(at)}
    on.pointerleave={session.point_at(none)}
    on.focus={session.point_at(at)}
    on.blur={session.point_at(none)}
    on.click={session.choose(at)}
  >
    if channel.width == 0 { <Icon name={icons.lock}/> } else { "{channel.width}" }
  </button>
}

fn can_choose(at: Int) -> Bool { session.awaits_person and session.game.winter.allows(at) }

fn channel_under(event: PointerEvent) -> Int? {
  (x, y) = (event.x / event.width, event.y / event.height)
  (along, across) = if event.height > event.width { (y, x) } else { (x, y) }
  session.game.chart.channel_near(Point(along * chart_width, across * chart_height))
}

fn animate(canvas: HTMLCanvasElement) {
  var easel = Easel(canvas)
  var motion = at_rest(session.game)
  var last_frame = await Window.next_frame()
  loop {
    now = await Window.next_frame()
    goal = at_rest(session.game)
    if Window.matches_media("(prefers-reduced-motion: reduce)") {
      motion = goal
    } else {
      // A new winter's icebreaker starts in the harbor, and doesn't sail there over land.
      if session.game.winter.moves_made == 0 { motion.icebreaker = goal.icebreaker }
      motion.follow(goal, max(now - last_frame, 0.0) / 1000.0)
    }

    last_frame = now
    brush = easel.begin_frame(session.game.chart) else continue
    paint_game(
      brush,
      session.game,
      motion,
      @line,
      if session.awaits_person { session.pointed } else { none },
    )
  }
}
