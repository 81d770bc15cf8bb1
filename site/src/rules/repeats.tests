test notes_to_add {
  ["a", "b", "a", "c", "a"], ["a", "c", "c"], :pasted_before => some(["b", "a", "a"])
  ["a", "b"], ["a", "a"], :all_new => some(["a", "b"])
  ["a", "b"], ["b"], none          => none
  ["a", "a"], ["A", "a."], none    => some(["a", "a"])
  [], ["a"], none                  => some([])
}
