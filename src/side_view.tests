import ./helpers { stack_of }

fn picture(word: Str, rows: Int) -> Text {
  var frame = Frame.new((24, rows))
  draw(edit frame, stack_of(word))
  text = frame.text().replace(bond(:left), `\`).replace(bond(:right), "/")
  text.lines().map(line => line.trim_end()).join("\n")
}

test "the zigzag turns at each marked layer" {
  expect picture("ABCB", 7) == """
       3     ·     B
                    \\
       2       ·     C    ◆
                    /
       1     ·     B
                  /
    seed   ·     A     ·
    """
}

test "with fewer rows, each bond is beside its layer" {
  expect picture("ABCB", 4) == """
       3     ·     B\\
       2       ·    /C    ◆
       1     ·    /B
    seed   ·     A     ·
    """
}
