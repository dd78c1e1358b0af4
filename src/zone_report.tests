const all_years = Years { first: 0, last: 9999 }
const plain = "zone A\nbase +01:00\n"

fn section(old_rules: Str, new_rules: Str, years: Years = all_years) -> List<Text> {
  zones = comparison.compare(editions.read(old_rules), editions.read(new_rules), years)
  stretches_section(zones, years).lines().map(line => "{line}")
}

test "editions that are worded differently may still agree" {
  expect section(plain, "zone A\nbase +01:00\nsave +00:00 on May 1 at 00:00 in 2027")
    == ["The editions agree at every second."]
}

test "a different base makes one stretch of all time" {
  expect section(plain, "zone A\nbase +01:30")[2..]
    == ["A     the start of 0000  the end of 9999  +01:00  +01:30"]
}

test "a zone that one edition lacks is named" {
  expect section(plain, "zone B\u{1b}\nbase +01:00")[1..] == [
    "A is only in the old edition, so it wasn't compared.",
    "B\u{fffd} is only in the new edition, so it wasn't compared.",
  ]
}

test "stretches that reach into the listed years are whole, and the rest are counted" {
  southern = """
    {plain}
    save +01:00 on October 1 at 00:00 utc from 2026 through 2030
    save +00:00 on April 1 at 00:00 utc from 2027 through 2031
    """
  expect section(plain, southern, Years { first: 2028, last: 2028 })[2..] == [
    "A     2027-10-01T00:00:00Z  2028-04-01T00:00:00Z  +01:00  +02:00",
    "A     2028-10-01T00:00:00Z  2029-04-01T00:00:00Z  +01:00  +02:00",
    "A has 1 more stretch before 2028.",
    "A has 2 more stretches after 2028, from 2029-10-01T00:00:00Z.",
  ]
}

test "stretches that only touch the listed years are counted" {
  alternating = """
    {plain}
    save +01:00 on January 1 at 00:00 utc in 2027
    save +00:00 on January 1 at 00:00 utc in 2028
    save +01:00 on January 1 at 00:00 utc in 2029
    """
  expect section(plain, alternating, Years { first: 2028, last: 2028 })[1..] == [
    "A has 1 more stretch before 2028.",
    "A has 1 more stretch after 2028, from 2029-01-01T00:00:00Z.",
  ]
}

test "a table starts from the offset that the listed years inherit" {
  edition = editions.read("""
    {plain}
    save +01:00 on October 1 at 02:00 from 2020
    save +00:00 on April 1 at 03:00 from 2020
    """)
  expect tables_section("old", edition, Years { first: 2028, last: 2028 }).lines() == [
    "Transitions in the old edition, through 2028",
    "zone  from                  offset  clock before         clock after",
    "A     at first              +02:00",
    "A     2028-04-01T01:00:00Z  +01:00  2028-04-01T03:00:00  2028-04-01T02:00:00",
    "A     2028-10-01T01:00:00Z  +02:00  2028-10-01T02:00:00  2028-10-01T03:00:00",
  ]
}

test "zones that one edition lacks don't hide the others, wherever they stand" {
  summer = "base +01:00\nsave +01:00 on May 1 at 00:00 utc from 2027 through 2029\nsave +00:00 on June 1 at 00:00 utc from 2027 through 2029"
  old_rules = ["Gone", "A", "Same", "Lost", "B"].map(name => "zone {name}\nbase +01:00").join("\n")
  new_rules = "zone Added\n{summer}\nzone B\n{summer}\nzone Same\nbase +01:00\nzone A\n{summer}\nzone Last\n{summer}"
  expect section(old_rules, new_rules, Years { first: 2028, last: 2028 })[2..] == [
    "A     2028-05-01T00:00:00Z  2028-06-01T00:00:00Z  +01:00  +02:00",
    "B     2028-05-01T00:00:00Z  2028-06-01T00:00:00Z  +01:00  +02:00",
    "Gone is only in the old edition, so it wasn't compared.",
    "A has 1 more stretch before 2028.",
    "A has 1 more stretch after 2028, from 2029-05-01T00:00:00Z.",
    "Lost is only in the old edition, so it wasn't compared.",
    "B has 1 more stretch before 2028.",
    "B has 1 more stretch after 2028, from 2029-05-01T00:00:00Z.",
    "Added is only in the new edition, so it wasn't compared.",
    "Last is only in the new edition, so it wasn't compared.",
  ]
}

test "a table has a transition at the first second of the listed years, and none at their end" {
  edition = editions.read("""
    {plain}
    save +01:00 on January 1 at 00:00 utc in 2028
    save +00:00 on January 1 at 00:00 utc in 2029
    zone B
    base -02:00
    """)
  expect tables_section("new", edition, Years { first: 2028, last: 2028 }).lines()[2..] == [
    "A     at first              +01:00",
    "A     2028-01-01T00:00:00Z  +02:00  2028-01-01T01:00:00  2028-01-01T02:00:00",
    "B     at first              -02:00",
  ]
}
