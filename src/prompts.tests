test "a question covers the list, and takes the place of another question" {
  var prompts = Prompts()
  prompts.open(:left_out)
  prompts.open(:replace_override(none))
  prompts.open(:quit_unsaved)
  expect prompts.stack == [:left_out, :quit_unsaved]
  prompts.close_question()
  expect prompts.has_list() and not prompts.has_question()
}

test "only the question about quitting takes keys at once" (prompt: Prompt) {
  var prompts = Prompts()
  prompts.open(prompt)
  expect prompts.takes_keys() == (prompt is :quit_unsaved)
}
