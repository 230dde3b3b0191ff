// The flight controls on the screen, for a finger or a mouse. They light up for the keys too.
import icons { Icon }
import ./controls { Lever }

pub view Levers() {
  <div class="levers steer">
    <LeverButton lever={:left} label="Lean left" icon={icons.arrow_left}/>
    <LeverButton lever={:right} label="Lean right" icon={icons.arrow_right}/>
  </div>
  <div class="levers lift"><LeverButton lever={:lift} label="Lift" icon={icons.arrow_up}/></div>
}

// The empty `on.pointermove` makes the button follow a pointer that slides off it, until it's let
// go.
view LeverButton(lever: Lever, label: Str, icon: icons.Drawing) {
  <button
    class="plain panel"
    tabindex="-1"
    aria-label={label}
    aria-pressed={controls.is_held(lever)}
    on.pointerdown={if event.button == 0 { controls.hold(:pointer(event.id), lever) }}
    on.pointermove={}
    on.pointerup={controls.release(:pointer(event.id))}
    on.pointercancel={controls.release(:pointer(event.id))}
    on.contextmenu={event.prevent_default()}
  >
    <Icon name={icon}/>
  </button>
}
