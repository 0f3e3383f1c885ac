// Says which effects the camera sees, and which are hidden.

import ./catalog { Moment }
import ./motion { Stroke }
import ./roster { Playing }
import ./sprites { Sprite }
import ./view { View }

// Decides whether an effect is hidden in the tick from `start` to `end`, which it has begun.
// `painted` has its particles, as the last tick left them.
pub fn look(
  edit playing: Playing,
  view: View,
  painted: [Sprite],
  linger: Int,
  start: Moment,
  end: Moment,
) {
  if is_seen(playing, view, painted) {
    playing.is_hidden = false
    playing.last_seen = end
  } else {
    playing.is_hidden = not (playing.last_seen is some(seen) and start - seen < linger)
  }
}

// Says that its ball stays out of view in a tick of this length that's about to begin, and that no
// emitter that a death started is in view.
pub spec fn may_be_hidden(playing: Playing, view: View, length: Int) -> Bool {
  radius = playing.radius else return false
  not view.has_ball(playing.effect.position, radius)
    and (length == 0 or view.shuts_out(playing.effect.stroke.to, playing.effect.position, radius))
    and every each in playing.effect.sources {
      if each.origin.anchor is :point(point) { not view.has_ball(point, 0.0) }
    }
}

fn is_seen(playing: Playing, view: View, painted: [Sprite]) -> Bool {
  radius = playing.radius else return true

  // A tick of no time has no births along the way.
  Stroke { from, to, length, .. } = playing.effect.stroke
  side = view.side_hiding(if length > 0 { from } else { to }, to, radius) else return true
  if painted.any(sprite => sprite.is_in(view)) { return true }

  // Between ticks, each emitter that a death started is waiting. Most are behind the same side as
  // the ball, so it's quicker to try that first.
  playing.effect.sources.any(each => {
    each.origin.anchor is :point(point) and side.has_ball(point, 0.0) and view.has_ball(point, 0.0)
  })
}
