# Reviews

## 2027-01-09, at f156386

There are three bugs, all small and all in what's on the screen. I found no wrong time, count, verdict, score or link.

### What I tried

All of it was on the built page in Chromium, by mouse, keyboard and emulated touch, in windows from 320 to 1,920 pixels wide, unless it says otherwise. I tried no other browser, real phone or screen reader.

- 130 random twins were sent, and the 92 that got a link were played to the toss. Codes, times, counts, verdicts and refusals over the pegs matched a separate model, and the sender's save never changed.
- 16 logs were played across all four levels, in two tabs by turns and with reloads. Worths, counts and totals matched the model.
- Outside the page, every loading of one to three plugs turns under its own heave and stays in the picture, and the chart's labels found room for every clue that can be sent.
- Mangled links, edited and unreadable saves, full and cleared storage, going Back to a page that missed another tab's move, Champion log 16,870 in both orders, a held Enter, and double taps.

### Bugs, worst first

**1. The bench moves under the pointer, and pours the wrong weight.** Pressing an ingot, or dragging to one, should pour up to that ingot. Here a "press" is the mouse's button going down, the mouse slipping one pixel sideways, and the button coming up.

| Window | Input, with no save unless it says so | Right | Poured |
|-|-|-|-|
| 1366 × 768 | Open `/#11e44a769b`, a link that's cut short. Press the fourth ingot of slot 5. | 4 lb | 1 lb |
| 1024 × 768 | Open the page with `oops` as the save. Press the fourth ingot of slot 5. | 4 lb | 2 lb |
| 1200 × 800 | On Amateur, put 1 lb in slots 1 and 2. Press the fourth ingot of slot 5. | 4 lb | 6 lb |
| 375 × 667, touch | On Novice, put 1 lb in slot 1. Drag slot 5 from its first ingot to where its fourth is. | 4 lb | 7 lb |

The first two give 4 lb when there's no message. The last two give 4 lb at widths of 1366 and 390. One plug too many moves the slots by 26 pixels at these widths, which include common phones: 354 to 387 on Novice, 360 to 387 on Open, and about 474 to 500, 872 to 916 and 1188 to 1248 on Amateur and Champion.

**2. A double tap on the send dialog's "Close" changes the saved twin.** In a touch window of 768 × 1024, on Novice log 1, put 9 lb in slot 6, tap "Send to a friend", and double-tap "Close". The twin should be as it was, since sending changes nothing in the player's saved game. It gained 5 lb in slot 2, and that was saved.

**3. On a phone, the close-up cuts off the twin's label.** In a window of 390 × 844, on Open log 1 with an empty twin, time A and C and tap "Close up". The label should read "twin, further off", since the screen is to stay readable. It runs off the right of the window, reads "twin, furthe", and touches the sentence above the chart. The link `/#11e44a769ba` loses the same 24 pixels at widths of 320, 390 and 412.

### For the owner to decide

1. **Should "Send to a friend" rule out wrong answers for free?** A dealt log is always fair, so on Amateur and Champion a twin that fits the clue and can't be sent is wrong. On Champion log 1, time A, which is free, and 4 loadings fit. Send refuses the three wrong ones, such as 5, 2 and 7 lb in slots 2, 6 and 9, and accepts the right one. So the log is settled at 10 points, while the advice asks for a peg that costs 1. The refusal depends only on the twin, but it's more than the page otherwise tells a player.
2. **Should most three-plug twins be refused?** The ticket asks only for one to three plugs. README.md adds that a twin has to be fair, and lists that among your rules, though it was the programmer's choice. By its count, that refuses 35,731 of the 61,236 with three plugs. It refused 38 of my 130 twins.
3. **Should Send confirm a guess on a friend's log?** On `/#082e0795fd5`, load 4 lb in slot 1 and 8 lb in slot 5, and send it. The link is the one in the address bar, which happens only for the right twin. So a friend can check an answer before the toss, though all their other help is free too.
4. **Is a second toss acceptable when storage is full?** README.md says that an unsaved move lasts only until a reload. I lost a toss that way, saw the answer and reloaded, and the same log was untossed and worth 10. The page does warn that it couldn't save.

## 2027-01-09, at ffc3a5e

This review looked where the one above didn't, and the code hasn't changed since. There are four more bugs. Again I found no wrong time, count, verdict or score.

### What I tried

All of it was on the built page in Chromium, by mouse, keyboard and emulated touch, unless it says otherwise. I tried no other browser, real phone or screen reader.

- Four earlier versions of the page were built and played, and their saves opened in today's. All 48 logs in play kept their clue, times, hint, twin and toss, and were scored rightly. A move on an older page dropped just what README.md says.
- About 2,000 random actions, with the animations running, mixed moves with pasted links, Back, Forward and reloads. Nothing threw, no timing or drilling was lost, and no move on a friend's log touched the save.
- Each dialog was left open while the browser went Back, and the toss's and the drill's while another tab moved. Neither acted on the wrong log.
- In 13 window sizes, I looked at what comes up under the buttons that change the screen. A double tap didn't get past "Toss it anyway?" or skip a result.
- Blocked storage, a second unreadable save, odd addresses, copying a link over plain HTTP, a processor six times slower, dark mode and forced colors.
- In a separate model of the toss, 44,148 near misses were all drawn further apart than a win is, although the twin has its own lane.

### Bugs, worst first

**1. On a laptop, the bench jumps when a log's first timing ends, and pours the wrong weight.** With no save, hang the log from A. Four seconds later, press the seventh ingot of slot 5. Hold it until the stopwatch stops, let the mouse slip one pixel sideways, and let go. It should pour 7 lb, as it does once the stopwatch has stopped.

| Window | The bench jumps up by | Poured |
|-|-|-|
| 1280 × 720 | 77 pixels | nothing |
| 1366 × 768 | 72 pixels | 1 lb |
| 1440 × 790 | 54 pixels | 3 lb |
| 1536 × 730 | 66 pixels | nothing |
| 1920 × 950 | 0 | 7 lb |

A plain click that's aimed just before the stopwatch stops also poured 1 lb, at 1366 × 768. The harm is that of bug 1 above, but this takes no message or extra plug, only loading the twin while the log swings. Later timings move the bench down: at 1366 × 768, the fifth moves it 28 pixels, and the fourth ingot poured 6 lb.

**2. A save that can't be read is replaced without a word, if the player comes by a friend's link.** Put `oops`, or a save that's cut short, under `loaded-caber`. Open `/#11e44a769ba` and choose a level. The page should say "Your saved game couldn't be read, so this is a new one.", as README.md's rule has it, and as it does after "Back to my logs". It showed log 1 with no score and saved that game, and the message never appeared, before or after. The old text was kept under `loaded-caber.unread`.

**3. A double click on "Back to my logs" changes the player's own saved twin.** In a window of 1024 × 768, put 7 lb in slot 5 of Novice log 1. Open `/#11e44a769ba`, load 5, 6 and 7 lb in slots 1, 2 and 6, and toss. While the logs are in the air, double-click the middle of "Back to my logs". The player's own twin should be as it was, since playing a friend's log must change nothing in their save. It gained 1 lb in slot 7, or by touch 2 lb in slot 6, and that was saved.

The drill's question does the same on a phone, so bug 2 above isn't confined to one dialog or to tablets. At 390 × 844, on Champion log 1, time A and C, load 7, 1 and 6 lb in slots 1, 5 and 9, and scroll just far enough to tap "Drill slot 3". A double tap on "Leave it" put 2 lb in slot 6. One on "Drill it" changed slot 9 from 6 lb to 2.

**4. With a doubled slash in the address, there's no way back from a friend's log.** This is rare, but the page passes the slash on in each link that it makes. Under `stet run --watch`, open `http://127.0.0.1:8080//#11e44a769ba`, which shows the friend's log. "Back to my logs" and choosing a level should return to the player's own game. Both stay on the friend's log, and the page says "Something went wrong." With the code's last character missing, the player's own game opens, but pouring lead does nothing and the message about the link stays.

### For the owner to decide

1. **Should a full slot's trail keep its number?** README.md says that the trails' numbers can touch a label. With 9 lb in a slot, its number is wholly hidden under the twin's dot. With 9 lb in slots 1, 2 and 3, none of the three bold trails can be told from the others by its number.
2. **Should "Hint" keep the keyboard's place?** After Enter on it, the next Tab goes back to peg A, at the top of the page. Drilling does keep the place.
