import io
import ./fixtures { disk_with_trip, write_example, write_long_stay, write_sold_out, write_terms_at }
import ./screen { Screen, end, screen_after }

with Fs, Disk, FileInfo, FileControl = disk_with_trip()

test "the stay under the cursor shows what each hotel had left, and who took the rest" {
  text = screen_after("l")
  expect text.contains("Rome, Wed 5 May · departure of Wed 5 May 2027 · 10 rooms")
  expect text.contains("│ free/block │\n│Hotels 1–2 Wed 5 Thu 6 │")
  expect text.contains("▸1 Aurora 10 short Wed 5 May 0/10 10/10")
  expect text.contains(" 2 Borgo stays here 10/10 10/10")
  expect text.contains("The departure of Tue 4 May has 10 rooms at Aurora.")
}

test "free/block stands over the free rooms" {
  var screen = Screen.new()
  lines = screen.draw_after("").lines().map(line => Text(line))
  expect lines[10].starts_with("│                                           free/block")
  expect lines[11].starts_with("│Hotels 1–2                                 Tue 4   Wed 5")
  expect lines[12].starts_with("│▸1 Aurora              stays here          10/10   10/10")
}

test "< and > reach every night of a long stay at 80 columns" {
  write_long_stay()
  expect screen_after("<").contains("< nights 1–4 of 7 > │\n│Hotels 1–1 Mon 1 Tue 2 Wed 3 Thu 4 │")
  expect screen_after(">>>").contains(
    "< nights 4–7 of 7 > │\n│Hotels 1–1 Thu 4 Fri 5 Sat 6 Sun 7 │\n"
      + "│▸1 A 10 short Sun 7 Feb 10/10 10/10 10/10 0/0 │"
  )
  expect screen_after("{">".repeat(9)}<").contains("│Hotels 1–1 Sat 6 Sun 7 │")
}

test "the panel goes back to the first night after a change, and at another stop" {
  expect screen_after(">l").contains("│Hotels 1–2 Thu 6 │")
  expect screen_after(">-").contains("│Hotels 1–2 Tue 4 Wed 5 │")
  expect screen_after(">jj").contains("│Hotels 1–1 Fri 7 Sat 8 │")
}

test "a hotel that's short only on a later night isn't said to have space" {
  io.append_lines("trip/blocks.csv", "Rome,Aurora,2027-05-05,1,-3\n")
  expect screen_after("").contains("▸1 Aurora 3 short Wed 5 May 10/10 7/7")
}

test "a later departure's rooms count as free for an earlier one" {
  expect screen_after("").contains("2 Borgo has space 10/10 10/10")
}

test "a short stay says where the request would put it, and what's closed" {
  text = screen_after("ljj")
  expect text.contains("If the request is granted, this group stays at Duomo.")
  expect text.contains("Uffizi is closed on Mon 10 May.")
  expect screen_after("jj").contains("Uffizi is open on Sun 9 May.")
}

test "a stop that's too short for a visit says so" {
  expect screen_after("jj[j").contains("Uffizi is on day 3, after the group has left.")
}

test "a full panel leaves out a hotel, until Tab picks it" {
  write_example()
  write_terms_at(90)
  write_sold_out(["Rome,Termini Inn,2027-07-05,3"])
  var screen = Screen.new("2027-03-01")
  full = screen.press(end)
  expect full.contains("│Hotels 1–2 of 3 ") and not full.contains("3 Termini Inn")
  expect screen.press("\t\t").contains("▸3 Termini Inn sold out Mon 5 Jul")
}
