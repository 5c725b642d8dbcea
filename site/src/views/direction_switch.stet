import ../model/street { Direction }
import ../viewing

pub view DirectionSwitch() {
  <div class="segmented" role="group" aria-label="Direction">
    for direction in Direction.all {
      <button
        class="small"
        aria-pressed={direction == viewing.direction}
        on.click={viewing.show_direction(direction)}
      >
        {direction.title}
      </button>
    }
  </div>
}
