// Narrows what's shown to the items with some text in their names.
import ./comparison { Shift }

// An empty one matches every name.
pub data Filter { text: Text = "" }

pub fn Filter.is_empty(self) -> Bool { @text.is_empty() }

pub fn Filter.matches(self, name: Str) -> Bool {
  @is_empty() or name.lower_ascii().contains(@text.lower_ascii())
}

// Adds the printable characters.
pub fn Filter.followed_by(self, typed: Str) -> Filter {
  var text = @text
  for char in typed.chars {
    if not char.is_unsafe_to_print() { text.push_char(char) }
  }

  Filter { text }
}

pub fn Filter.without_last(self) -> Filter {
  var text = @text
  _ = text.pop()
  Filter { text }
}

// What the chance dialog lists, as positions among a proposal's side effects.
pub data ListedEffects {
  matching: List<Size> = [],
  other_rarer: List<Size> = [],  // The curator is told of these, though they don't match.
}

pub fn Filter.narrow(self, effects: [Shift]) -> ListedEffects {
  claim every at in 0..effects.size { result.matching.has(at) == @matches(effects[at].item) }

  // No filter hides an item that becomes rarer.
  claim every at in 0..effects.size {
    if effects[at].trend is :rarer { result.matching.has(at) or result.other_rarer.has(at) }
  }

  var listed = ListedEffects {}
  for at, shift in effects {
    if @matches(shift.item) {
      listed.matching.push(at)
    } else if shift.trend is :rarer {
      listed.other_rarer.push(at)
    }
  }

  listed
}
