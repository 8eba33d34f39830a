// The questions and lists that cover the form until they're answered.
import ./pause { Pause }

pub type Prompt =
  | left_out                             // the list of settings that don't fit the pack
  | replace_override(theirs: List<u8>?)  // Someone else has left the override file like this.
  | quit_unsaved

// The last of the open prompts is on top, and gets the keys once the pause is over. There's at most
// one question, and the list may be under it.
pub type Prompts { pub readonly stack: List<Prompt>, pub readonly pause: Pause }

pub fn Prompts.new() -> Prompts { Prompts { stack: [], pause: pause.over } }

// Only the question about quitting comes up because the curator asked for it. Any other prompt
// starts by ignoring keys, which may have been meant for the form.
pub fn Prompts.open(edit self, take prompt: Prompt) {
  if prompt is not :quit_unsaved { @pause = pause.begun }
  @close_question()
  @stack.push(prompt)
}

pub fn Prompts.has_list(self) -> Bool { @stack.has(:left_out) }
pub fn Prompts.has_question(self) -> Bool { @stack.any(prompt => prompt is not :left_out) }

pub fn Prompts.close_list(edit self) { @stack.retain(prompt => prompt is not :left_out) }
pub fn Prompts.close_question(edit self) { @stack.retain(prompt => prompt is :left_out) }

pub fn Prompts.takes_keys(self) -> Bool { @pause.is_over() }
pub fn Prompts.count_beat(edit self) { @pause.count_beat() }
pub fn Prompts.ignore_key(edit self) { @pause.ignore_key() }
