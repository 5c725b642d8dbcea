// An invisible handle over a signal's red lights, which slides them along the time axis.
import ../gestures
import ../model/lane { horizon }
import ../model/street { Signal }
import ../proposal
import ../scale { left }
import ../viewing

data Grip { x: F64, offset: Int }

pub view OffsetHandle(signal: Signal, y: F64) {
  var grip: Grip? = none

  fn grab(pointer: PointerEvent) {
    if pointer.button != 0 { return }

    // Otherwise the chart would capture the pointer, and this would never hear it let go.
    pointer.stop_propagation()
    gestures.grab()
    viewing.mark((F64(horizon) * pointer.x / pointer.width).round().to_int_clamped(0, horizon))
    @grip = Grip { x: pointer.client_x, offset: proposal.plan.timing(signal).offset }
  }

  fn slide(pointer: PointerEvent) {
    start = @grip else return
    seconds =
      ((pointer.client_x - start.x) / viewing.axis.per_second()).round().to_int() else return
    timing = proposal.plan.timing(signal)
    offset = (start.offset + seconds).floor_mod(timing.cycle)
    if offset != timing.offset { proposal.set_offset(signal, offset) }
  }

  <rect
    id="handle-{signal.name}"
    class="handle"
    x={left}
    y={y - 7.0}
    width={viewing.axis.right() - left}
    height="14"
    on.pointerdown={grab(event)}
    on.pointermove={slide(event)}
    on.pointerup={
      @grip = none
      gestures.let_go()
    }
    on.pointercancel={
      @grip = none
      gestures.interrupt()
    }
  />
}
