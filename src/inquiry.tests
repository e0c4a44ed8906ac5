import ./parser

fn inquiry_of(text: Str) -> Inquiry { Inquiry(parser.parse(text)) }

test "a chain lowers the highest value, since one more wouldn't fit" {
  schedule = """
    limit 0
    Ada starts with 9223372036854775807
    Bob starts with 9223372036854775807
    """
  expect inquiry_of(schedule).why(0) == """
    After round 0, it is known only to depth 1 that some node started with 9223372036854775807.

    The real schedule so far:
      limit 0
      Ada starts with 9223372036854775807
      Bob starts with 9223372036854775807

    Step 1: Ada can't tell that from:
      limit 0
      Ada starts with 9223372036854775807
      Bob starts with 9223372036854775806  # changed

    Step 2: Bob can't tell that from:
      limit 0
      Ada starts with 9223372036854775806  # changed
      Bob starts with 9223372036854775806

    In that schedule, no node started with 9223372036854775807.

    """
}

test "a crashed node leaves the depth table, and a crash after the run doesn't count" {
  schedule = """
    limit 1
    Ada starts with 7
    Bob starts with 5
    Cy starts with 3
    Cy crashes in round 1 reaching Ada
    Bob crashes in round 4 reaching nobody
    """
  expect inquiry_of(schedule).depth_table() == """
    How deeply is it known that some node started with 3?
      round  known by  depth
      0      Cy        0
      1      Ada       0
      2      Ada, Bob  without end

    """
}

test "every node that starts with the value knows of it in round 0" {
  schedule = """
    limit 2
    Ada starts with 3
    Bob starts with 3
    Cy starts with 5
    Dee starts with 3
    Ada crashes in round 1 reaching Cy
    Dee crashes in round 1 reaching nobody
    """
  expect inquiry_of(schedule).depth_table() == """
    How deeply is it known that some node started with 3?
      round  known by       depth
      0      Ada, Bob, Dee  0
      1      Bob, Cy        2
      2      Bob, Cy        without end

    """
}
