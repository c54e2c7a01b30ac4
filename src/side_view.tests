import ./helpers { stack_of }

fn picture(word: Str, rows: Int) -> Text {
  var frame = Frame.new((24, rows))
  draw(edit frame, Scene { stack: stack_of(word), centered_on: stack_of("A") })
  text = frame.text().replace(bond(:left), `\`).replace(bond(:right), "/")
  text.lines().map(line => line.trim_end()).join("\n")
}

test "the zigzag turns at each marked layer" {
  expect picture("ABCB", 7) == """
       3     ·     B
                    \\
       2       ·     C    ◆
                    /
       1     ·     B
                  /
    seed   ·     A     ·
    """
}

test "with fewer rows, each bond is beside its layer" {
  expect picture("ABCB", 4) == """
       3     ·     B\\
       2       ·    /C    ◆
       1     ·    /B
    seed   ·     A     ·
    """
}

test "the seed stays put until the zigzag would leave the view" {
  seed = stack_of("A")
  expect zigzag_columns(stack_of("ABCA"), seed, 24) == [13, 15, 17, 19]
  expect zigzag_columns(stack_of("ABCABC"), seed, 24) == [10, 12, 14, 16, 18, 20]
  expect zigzag_columns(stack_of("ACBACB"), seed, 24) == [16, 14, 12, 10, 8, 6]
}
