test "errors are found by their type, their code, their lead-in or their quotes" {
  text = """
    Uncaught TypeError: x is undefined
    it stops with ERR_NO_SPACE
    The dialog says “Disk is full” and then closes.
    I get "IOException: broken pipe" each time
    fatal: bad object
    """
  expect messages_in(text) == [
    "TypeError: x is undefined",
    "ERR_NO_SPACE",
    "Disk is full",
    "IOException: broken pipe",
    "fatal: bad object",
  ]
}

test "talk about an error isn't a message" {
  expect messages_in("I get an error.\nError:\nI pressed \"Save as\" twice\n____\nPDF export")
    .is_empty()
}

test "a signature leaves out what differs between machines" {
  expect signature("Error: can't open /home/a/x.db at 0x7ffe") == "can't open at"
  expect signature(`Can't open C:\notes.db at 0x1.`) == "can't open at"
}

test "a signature keeps a status code" {
  expect signature("Error: failed with status 413") == "failed with status 413"
}
