// What --depth and --why answer for chosen schedules. inquiry_model.tests checks random ones.
import ./parser

fn inquiry_of(text: Str) -> Inquiry { Inquiry(parser.parse(text)) }

test "with no crash, the depth grows in each round until it has no end" {
  set_time_limit(120s)
  schedule = """
    limit 3
    Ada starts with 7
    Bob starts with 5
    Cy starts with 1
    Dee starts with 3
    Eve starts with 9
    """
  expect inquiry_of(schedule).depth_table() == """
    How deeply is it known that some node started with 1?
      round  known by                depth
      0      Cy                      0
      1      Ada, Bob, Cy, Dee, Eve  1
      2      Ada, Bob, Cy, Dee, Eve  4
      3      Ada, Bob, Cy, Dee, Eve  36
      4      Ada, Bob, Cy, Dee, Eve  without end

    """
}

test "if the limit leaves one survivor, --depth has no end before the decision" {
  expect inquiry_of("limit 1\nAda starts with 7\nBob starts with 5\n").depth_table() == """
    How deeply is it known that some node started with 5?
      round  known by  depth
      0      Bob       0
      1      Ada, Bob  without end
      2      Ada, Bob  without end

    """
}

test "a crashed node leaves the depth table, and a crash after the run doesn't count" {
  schedule = """
    limit 1
    Ada starts with 7
    Bob starts with 5
    Cy starts with 3
    Cy crashes in round 1 reaching Ada
    Bob crashes in round 4 reaching nobody
    """
  expect inquiry_of(schedule).depth_table() == """
    How deeply is it known that some node started with 3?
      round  known by  depth
      0      Cy        0
      1      Ada       0
      2      Ada, Bob  without end

    """
}

test "every node that starts with the value knows of it in round 0" {
  schedule = """
    limit 2
    Ada starts with 3
    Bob starts with 3
    Cy starts with 5
    Dee starts with 3
    Ada crashes in round 1 reaching Cy
    Dee crashes in round 1 reaching nobody
    """
  expect inquiry_of(schedule).depth_table() == """
    How deeply is it known that some node started with 3?
      round  known by       depth
      0      Ada, Bob, Dee  0
      1      Bob, Cy        2
      2      Bob, Cy        without end

    """
}

test "a chain trims the real schedule, and marks crashes that change, come and go" {
  schedule = """
    limit 2
    Ada starts with 7
    Bob starts with 5
    Cy starts with 1
    Dee starts with 3
    Dee crashes in round 2 reaching Bob, Cy
    Cy crashes in round 1 reaching Ada, Cy, Dee
    Ada crashes in round 5 reaching nobody
    """
  expect inquiry_of(schedule).why(2) == """
    After round 2, it is known only to depth 2 that some node started with 1.

    The real schedule so far:
      limit 2
      Ada starts with 7
      Bob starts with 5
      Cy starts with 1
      Dee starts with 3
      Cy crashes in round 1 reaching Ada, Dee
      Dee crashes in round 2 reaching Bob

    Step 1: Ada can't tell that from:
      limit 2
      Ada starts with 7
      Bob starts with 5
      Cy starts with 1
      Dee starts with 3
      Cy crashes in round 1 reaching Ada  # changed
      Dee crashes in round 2 reaching Bob

    Step 2: Bob can't tell that from:
      limit 2
      Ada starts with 7
      Bob starts with 5
      Cy starts with 1
      Dee starts with 3
      Ada crashes in round 2 reaching Bob  # changed
      Cy crashes in round 1 reaching Ada
      # Dee doesn't crash

    Step 3: Dee can't tell that from:
      limit 2
      Ada starts with 7
      Bob starts with 5
      Cy starts with 2  # changed
      Dee starts with 3
      Ada crashes in round 2 reaching Bob
      Cy crashes in round 1 reaching Ada

    In that schedule, no node started with 1.

    """
}

test "a chain lowers the highest value, since one more wouldn't fit" {
  schedule = """
    limit 0
    Ada starts with 9223372036854775807
    Bob starts with 9223372036854775807
    """
  expect inquiry_of(schedule).why(0) == """
    After round 0, it is known only to depth 1 that some node started with 9223372036854775807.

    The real schedule so far:
      limit 0
      Ada starts with 9223372036854775807
      Bob starts with 9223372036854775807

    Step 1: Ada can't tell that from:
      limit 0
      Ada starts with 9223372036854775807
      Bob starts with 9223372036854775806  # changed

    Step 2: Bob can't tell that from:
      limit 0
      Ada starts with 9223372036854775806  # changed
      Bob starts with 9223372036854775806

    In that schedule, no node started with 9223372036854775807.

    """
}
