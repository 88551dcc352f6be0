// The chart: a canvas, with the places' names and a button for each channel laid over it.
import browser
import icons { Icon }
import ./chart { chart_height, chart_width, place_names }
import ./choice
import ./convoy
import ./easel { Easel }
import ./focus
import ./lands { dividing_line }
import ./motion { at_rest }
import ./network { Channel }
import ./picture { paint_game }
import ./point { Point }
import ./pointer
import ./session
import ./winter { Effect }
import ./words
import ./voyage { Ship }

live line = dividing_line(session.game.chart, session.game.winter.survey.is_inside)

pub view Board() {
  <div class="board {session.game.winter.turn().name}">
    <p class="sr-only">"The icebreaker is at {place_names[session.game.winter.icebreaker]}."</p>
    // The markers do all that a click on the canvas does, so a screen reader can pass over it.
    <canvas
      role="presentation"
      class.is-pointing={choice.is_pointing_at_move}
      on.mount={await animate(element)}
      on.pointermove={pointer.point_at(channel_under(event))}
      on.pointerleave={pointer.point_at(none)}
      on.click={if channel_under(event) is some(at) { choice.choose(at, event) }}
    ></canvas>
    for place, spot in session.game.chart.spots key place {
      <span
        class="place"
        class.is-occupied={place == session.game.winter.icebreaker}
        aria-hidden="true"
        style.--along={spot.x / chart_width}
        style.--across={spot.y / chart_height}
      >
        {place_names[place]}
      </span>
    }
    for at, channel in session.game.winter.channels key at { <Marker at={at} channel={channel}/> }
    if session.game.log.last() is some(effect) {
      <Splash key={session.game.log.size} effect={effect}/>
    }
    <p class="tally">"Room for " <b>{words.ships(session.game.winter.survey.ships)}</b></p>
  </div>
}

// Draws the eye to the channel that has just changed.
view Splash(effect: Effect) {
  live middle = session.game.chart.course_of(effect.channel).middle()

  <span
    class="splash {effect.deed.name}"
    aria-hidden="true"
    style.--along={@middle.x / chart_width}
    style.--across={@middle.y / chart_height}
  >
    if effect.deed == :lock { "Locked" } else { {words.widths(effect)} }
  </span>
}

view Marker(at: Int, channel: Channel) {
  live middle = session.game.chart.course_of(channel).middle()
  live deed = session.game.winter.deed(channel, choice.is_snap_ready)
  live is_for_captain = choice.can_choose(at) and @deed == :widen
  live cost = if @is_for_captain { session.game.winter.approach_to(channel).steps } else { 0 }
  live change = choice.figures.first_where(figure => figure.at == at)?.change

  // A number can slide under a pointer that's lying still, and then the keyboard comes first.
  fn meet_pointer() {
    if focus.at_keyboard is none { pointer.point_at(at) }
  }

  // The keyboard takes the preview from the pointer, until that moves again.
  fn take_focus() {
    focus.note_arrival(at)
    if focus.at_keyboard == at { pointer.point_at(none) }
  }

  <button
    id={focus.marker_id(at)}
    class="plain marker"
    class.is-allowed={choice.can_choose(at)}
    class.costs-coal={@cost > 0}
    class.is-previewed={choice.previewed == at}
    class.is-locked={channel.width == 0}
    class.is-lockable={choice.can_choose(at) and @deed == :lock}
    class.in-bottleneck={session.game.winter.survey.bottleneck.has(at)}
    style.--along={@middle.x / chart_width}
    style.--across={@middle.y / chart_height}
    aria-label={words.channel_label(channel, cost: @cost, change: @change)}
    tabindex={if choice.can_choose(at) { 0 } else { -1 }}
    on.pointerenter={meet_pointer()}
    on.pointermove={pointer.point_at(at)}
    on.pointerleave={pointer.point_at(none)}
    on.mousedown={pointer.note_press(at)}
    on.focus={take_focus()}
    on.blur={focus.note_departure(at)}
    on.click={choice.choose(at, event)}
  >
    if channel.width == 0 {
      <Icon name={icons.lock}/>
    } else {
      <span class="width">"{channel.width}"</span>
    }
    if @cost > 0 { <small class="cost">"{@cost}"</small> }
    if @change is some(change) { <small class="figure">{words.signed(change)}</small> }
  </button>
}

fn channel_under(event: PointerEvent) -> Int? {
  (x, y) = (event.x / event.width, event.y / event.height)
  (along, across) = if event.height > event.width { (y, x) } else { (x, y) }
  session.game.chart.channel_near(Point(along * chart_width, across * chart_height))
}

fn animate(canvas: HTMLCanvasElement) {
  var easel = Easel(canvas)
  var motion = at_rest(session.game, session.is_night)
  var last_frame = await Window.next_frame()
  loop {
    now = await Window.next_frame()
    is_still = Window.matches_media("(prefers-reduced-motion: reduce)")
    if is_still {
      motion = at_rest(session.game, session.is_night)
    } else {
      motion.follow(session.game, session.is_night, max(now - last_frame, 0.0) / 1000.0)
    }

    last_frame = now
    brush = easel.begin_frame(session.game.chart) else continue
    ships = ships_under_way(is_still)
    paint_game(brush, session.game, motion, @line, choice.figures, choice.previewed, ships)
  }
}

// Someone who has asked for less motion sees the convoy stand still, halfway to the sea.
fn ships_under_way(is_still: Bool) -> List<Ship> {
  sailing = convoy.sailing else return []
  time = if is_still { sailing.voyage.duration() / 2 } else { Clock.now() - sailing.departure }
  sailing.voyage.ships_at(F64(time.ms()) / 1000.0)
}
