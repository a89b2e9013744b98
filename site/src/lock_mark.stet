// How every screen shows that a joint is locked.
import icons { Icon }

pub view LockMark(words: Str = "Locked") {
  <span class="lock-mark"><Icon name={icons.lock}/>{words}</span>
}
