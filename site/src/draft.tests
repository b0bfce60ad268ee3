fn typed(text: Str) -> Draft {
  var draft = Draft("her night")
  draft.text = text
  draft
}

test "only text that she hasn't changed follows her night" {
  (text, expected) = each(("her night", "corrected"), ("a note", "a note"), ("", ""))
  var draft = typed(text)
  draft.follow("corrected")
  expect draft.text == expected and draft.is_changed() == (expected != "corrected")
  draft.undo()
  expect draft.text == "corrected"
}

test "closing keeps changed text and its problem, unless it's blank" {
  (text, is_kept) = each(("a note", true), (" \n", false), ("her night", false))
  var draft = typed(text)
  draft.refuse(:no_scans)
  draft.put_away()
  expect draft.text == if is_kept { text } else { "her night" }
  expect (draft.problem is not none) == is_kept
}

test "a refusal marks its whole line, until she types or a file is refused" {
  var draft = typed("one\nthe second\nthree")
  draft.refuse(:bad_line(2, "No."))
  expect draft.problem
    == Problem { message: "Line 2: No.", mark: Mark { line: 2, start: 0, end: 10 } }
  if each(true, false) { draft.unmark() } else { draft.refuse_file() }
  expect draft.problem is some(problem) and problem.mark is none
}
