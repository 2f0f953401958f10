// Marks a line that no run can reach, which each caller has to prove.
pub fn impossible(why: Str) -> never {
  proved require false

  panic("{why}")
}
