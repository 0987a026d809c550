// A rule may use itself, so without these an expansion might never end.
pub data Limits {
  // How many templates a slot may be inside. A slot that's any deeper doesn't fit.
  max_depth: Size = 32,
  // How many forms and templates may be tried, including those that don't fit.
  max_steps: Size = 1_000_000,
}
