// Marks the right edge of a box for as long as there's more to scroll to. It goes in the box, and
// the box goes in a `.scroll-frame`, which holds the mark still.
import icons { Icon }

pub view ScrollHint() {
  <span class="scroll-hint" aria-hidden="true"><Icon name={icons.chevrons_right}/></span>
}
