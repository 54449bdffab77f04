// The controls that aren't moves in the game.
import icons { Icon }
import widgets/dialog
import ../focus
import ../guards { Input }
import ../rules/swing { Pace }
import ../settings
import ../switching

pub view Options() {
  <div class="options" role="presentation" on.click={focus.pass_on(event)}>
    <div class="segmented" role="group" aria-label="Pace of the swing">
      for pace in Pace.all {
        <button
          class="small"
          aria-pressed={pace == settings.pace}
          on.click={settings.set_pace(pace)}
        >
          {pace.label}
        </button>
      }
    </div>
    <button
      class="small ghost icon"
      aria-label="Mute"
      aria-pressed={settings.is_muted}
      on.click={settings.toggle_sound()}
    >
      <Icon name={if settings.is_muted { icons.volume_x } else { icons.volume_2 }}/>
    </button>
    <button
      class="small ghost end"
      aria-disabled={switching.has_just_finished}
      on.click={switching.leave_island()}
    >
      <Icon name={icons.sailboat}/>"New island"
    </button>
  </div>

  // The click that closes a dialog never leaves it, but the lifting of its pointer does.
  <div role="presentation" on.pointerup={guards.start_wait(Input.of_pointer(event))}>
    <dialog.ConfirmDialog/>
  </div>
}
