test "a snippet may name its language" {
  expect ["diff", "diff python", "Diff-C++", "diff title=\"a\""].map(info => snippet_language(info))
    == ["", "python", "c++", ""]
}

test "a language may come before or after a name" {
  expect snippet_language(each("diff css file=a", "diff-CSS\tfile=a", "diff file=a css")) == "css"
  expect snippet_language("diff file=a") == ""
}
