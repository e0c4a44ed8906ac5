import ./parser

fn inquiry_of(text: Str) -> Inquiry { Inquiry(parser.parse(text)) }

test "a chain lowers the highest value, since one more wouldn't fit" {
  schedule = """
    limit 0
    Ada starts with 9223372036854775807
    Bob starts with 9223372036854775807
    """
  expect inquiry_of(schedule).why(0) == """
    After round 0, it is known only to depth 1 that some node started with 9223372036854775807.

    The real schedule so far:
      limit 0
      Ada starts with 9223372036854775807
      Bob starts with 9223372036854775807

    Step 1: Ada can't tell that from:
      limit 0
      Ada starts with 9223372036854775807
      Bob starts with 9223372036854775806  # changed

    Step 2: Bob can't tell that from:
      limit 0
      Ada starts with 9223372036854775806  # changed
      Bob starts with 9223372036854775806

    In that schedule, no node started with 9223372036854775807.

    """
}
