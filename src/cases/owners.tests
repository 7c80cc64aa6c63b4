// Owners' names, and the entries that depend on them.
import server/scenarios
import /src/helpers { board_terms_text }
import /src/main { mistake, run_tool, two_year_terms_text }

test "a sale of part of a parcel doesn't sell all of it" with scenarios {
  input = two_year_terms_text + """
    2000-01-01 add 2: 160 acres owned by Ada
    2000-01-01 enroll 2 as A
    2003-01-01 sell 2 to Bo: 40 acres
    """
  expect run_tool("--on 2003-01-01", input) == mistake(
    8,
    "an owner's name can't have a colon in it; to sell a part, divide the parcel first",
  )
}

test "a parcel can't be added for an owner with a colon in their name" with scenarios {
  input = two_year_terms_text + "2000-01-01 add 2: 160 acres owned by Trust #2: Lind"
  expect run_tool("--on 2003-01-01", input)
    == mistake(6, "an owner's name can't have a colon in it")
}

test "a merger of two owners' parcels is a mistake on its line" with scenarios {
  input = board_terms_text + """
    2024-01-01 add 101: 80 acres owned by Ada
    2024-01-01 enroll 101 as A1
    2024-01-01 add 205: 5 acres owned by Bo
    2024-03-01 merge 101 205 into 206
    """
  expect run_tool("--on 2024-06-01", input)
    == mistake(9, "the owners differ (Ada and Bo), so enter a sale first")
}
