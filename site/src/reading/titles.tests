test "a bare report is titled by its first line" {
  expect title_of("From: Bo\n\n## It crashes\nOften.") == "It crashes"
  expect title_of("Version: 2") == "Untitled report"
  expect title_of("é ".repeat(60)) == "{"é ".repeat(44)}é…"
}

test "a title keeps a # of its own, and loses a heading's" {
  expect title_of("No highlighting for C#") == "No highlighting for C#"
  expect title_of("## Export hangs ##") == "Export hangs"
}

test "a title is what its reporter wrote, however it's marked up" {
  written = each("It hangs", "No colors for C#", "F# and C# fail", "Can't open #12", "Can't type #")
  shape = each(
    "X",
    "X \r\nOften",
    "Subject: X",
    "**X**",
    "- X",
    "## X ##",
    "# X #",
    "### Title: X ###",
    "**Title:** X",
  )
  expect title_of(shape.replace("X", written)) == written
}
