// Where a submitter turns when its worker is down.
import ./jobs { WorkerId }
import ./machines { Workers }

// Returns the first worker that's up, counting upward from `home` and going round after the last.
pub fn first_up(up: Workers, home: WorkerId) -> WorkerId? {
  proved require up.is_valid()

  claim if result is some(first) { up.has(first) }
  claim every id: WorkerId {
    if up.has(id) {
      result is some(first)
        and if id >= home { home <= first <= id } else { first >= home or first <= id }
    }
  }

  up.iter().at_least(home).first()?.key else up.first()?.key
}
