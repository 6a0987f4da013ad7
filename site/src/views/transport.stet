// The controls for letting the carts move by themselves.
import icons { Icon }
import ../rules/strategy { Stride }
import ../state/playback

pub view Transport() {
  <div class="transport">
    <div class="pills" role="group" aria-label="How far carts move">
      for stride in Stride.all {
        <button
          aria-pressed={playback.stride == stride}
          data-tip={
            if stride == :steps {
              "Up to two spots a turn, unless towed"
            } else {
              "Anywhere on the sand"
            }
          }
          on.click={playback.set_stride(stride)}
        >
          {stride.label}
        </button>
      }
    </div>
    <div class="pills">
      <button
        aria-label="Rewind"
        data-tip="Rewind"
        disabled={not playback.can_rewind}
        on.click={playback.rewind()}
      >
        <Icon name={icons.rewind}/>
      </button>
      <button
        aria-label="One move"
        data-tip="One move"
        disabled={not playback.can_play}
        on.click={playback.step()}
      >
        <Icon name={icons.step_forward}/>
      </button>
      <button class="play" disabled={not playback.can_play} on.click={playback.toggle()}>
        <Icon name={if playback.is_playing { icons.pause } else { icons.play }}/>
        if playback.is_playing { "Pause" } else { "Play" }
      </button>
    </div>
  </div>
}
