// The minute at which the cook is looking into her kitchen, which can play forward to dinner.
import ./plan
import ./rules/axis { Axis }

// This is none until she has picked a minute herself.
pub var picked: Int? = none
pub var is_playing = false

pub live first_minute = -Axis.around(plan.saved).minutes
pub live minute = max(@first_minute, @picked else -20)

pub fn look_at(at: Int) {
  @picked = at
  @is_playing = false
}

pub fn play_or_pause() {
  @is_playing = not @is_playing
  if @picked is none or @picked == 0 { @picked = @first_minute }
}

task play {
  run while @is_playing

  while @minute < 0 {
    await sleep(80ms)

    // A plan of several days takes longer strides, so that it's over about as soon.
    @picked = min(0, @minute + max(1, -@first_minute / 240))
  }

  @is_playing = false
}
