import ./app { Page }
import ./fixtures { disk_with_trip, write_rome, write_rome_with_terms, write_terms }
import ./screen { Screen, screen_after }

with Fs, Disk, FileInfo, FileControl = disk_with_trip()

test "every page shows today and the cost, if there are terms" {
  key = "{each(Page.all).key}"
  expect not screen_after(key).contains("today") and not screen_after(key).contains("cost ")

  write_rome_with_terms()
  expect screen_after(key, "2027-03-01").contains("\ntoday Mon 1 Mar 2027 cost 3,466.00\n")
  expect screen_after(key, "2027-03-26").contains("cost 3,466.00\n")
  expect screen_after(key, "2027-03-27").contains("cost 4,666.00\n")
  expect screen_after(key, "2027-04-07").contains("cost 7,888.00\n")
}

test "a move to a cheaper hotel saves money, until it leaves late rooms empty" {
  write_rome(1, 1, [("A", 10), ("B", 10)], [(1, 10)])
  write_terms(["Rome,A,2027-05-01,100,30", "Rome,B,2027-05-01,80,7"])
  expect screen_after("", "2027-03-01").contains("cost 1,000.00\n")
  early = screen_after("-", "2027-03-01")
  expect early.contains("1 B stays here") and early.contains("cost 800.00 (-200.00)\n")

  var screen = Screen.new("2027-04-10")
  expect screen.press("").contains("cost 1,000.00\n")
  late = screen.press("-")
  expect late.contains("1 B stays here") and late.contains("cost 1,800.00 (+800.00)\n")
  expect screen.app.trial.report.outlook.wasted.room_nights() == 10
  expect screen.press("u").contains("cost 1,000.00 (-800.00)\n")
}

test "the cost is exact and in sight at the highest price" {
  write_rome(1, 1, [("A", 2_000_000_001), ("B", 2_000_000_001)], [(1, 2_000_000_001)])
  write_terms(["Rome,A,2027-05-01,92233720368547758.07,0", "Rome,B,2027-05-01,0.01,0"])
  expect screen_after("", "2027-03-01").contains("cost 184,467,440,829,329,236,508,547,758.07\n")
  expect screen_after("-", "2027-03-01").contains("(-184,467,440,829,329,236,488,547,758.06)")
}
