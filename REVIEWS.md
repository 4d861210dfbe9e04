# Reviews

## 2027-01-09, at f156386

There are three bugs, all small and all in what's on the screen. I found no wrong time, count, verdict, score or link.

### What I tried

All of it was on the built page in Chromium, by mouse, keyboard and emulated touch, in windows from 320 to 1,920 pixels wide, unless it says otherwise. I tried no other browser, real phone or screen reader.

- 130 random twins were sent, and the 92 that got a link were played to the toss. Codes, times, counts, verdicts and refusals over the pegs matched a separate model, and the sender's save never changed.
- 16 logs were played across all four levels, in two tabs by turns and with reloads. Worths, counts and totals matched the model.
- Outside the page, every loading of one to three plugs turns under its own heave and stays in the picture, and the chart's labels found room for every clue that can be sent.
- Mangled links, edited and unreadable saves, full and cleared storage, going Back to a page that missed another tab's move, Champion log 16,870 in both orders, a held Enter, and double taps.

### Bugs, worst first

**1. The bench moves under the pointer, and pours the wrong weight.** Pressing an ingot, or dragging to one, should pour up to that ingot. Here a "press" is the mouse's button going down, the mouse slipping one pixel sideways, and the button coming up.

| Window | Input, with no save unless it says so | Right | Poured |
|-|-|-|-|
| 1366 × 768 | Open `/#11e44a769b`, a link that's cut short. Press the fourth ingot of slot 5. | 4 lb | 1 lb |
| 1024 × 768 | Open the page with `oops` as the save. Press the fourth ingot of slot 5. | 4 lb | 2 lb |
| 1200 × 800 | On Amateur, put 1 lb in slots 1 and 2. Press the fourth ingot of slot 5. | 4 lb | 6 lb |
| 375 × 667, touch | On Novice, put 1 lb in slot 1. Drag slot 5 from its first ingot to where its fourth is. | 4 lb | 7 lb |

The first two give 4 lb when there's no message. The last two give 4 lb at widths of 1366 and 390. One plug too many moves the slots by 26 pixels at these widths, which include common phones: 354 to 387 on Novice, 360 to 387 on Open, and about 474 to 500, 872 to 916 and 1188 to 1248 on Amateur and Champion.

**2. A double tap on the send dialog's "Close" changes the saved twin.** In a touch window of 768 × 1024, on Novice log 1, put 9 lb in slot 6, tap "Send to a friend", and double-tap "Close". The twin should be as it was, since sending changes nothing in the player's saved game. It gained 5 lb in slot 2, and that was saved.

**3. On a phone, the close-up cuts off the twin's label.** In a window of 390 × 844, on Open log 1 with an empty twin, time A and C and tap "Close up". The label should read "twin, further off", since the screen is to stay readable. It runs off the right of the window, reads "twin, furthe", and touches the sentence above the chart. The link `/#11e44a769ba` loses the same 24 pixels at widths of 320, 390 and 412.

### For the owner to decide

1. **Should "Send to a friend" rule out wrong answers for free?** A dealt log is always fair, so on Amateur and Champion a twin that fits the clue and can't be sent is wrong. On Champion log 1, time A, which is free, and 4 loadings fit. Send refuses the three wrong ones, such as 5, 2 and 7 lb in slots 2, 6 and 9, and accepts the right one. So the log is settled at 10 points, while the advice asks for a peg that costs 1. The refusal depends only on the twin, but it's more than the page otherwise tells a player.
2. **Should most three-plug twins be refused?** The ticket asks only for one to three plugs. README.md adds that a twin has to be fair, and lists that among your rules, though it was the programmer's choice. By its count, that refuses 35,731 of the 61,236 with three plugs. It refused 38 of my 130 twins.
3. **Should Send confirm a guess on a friend's log?** On `/#082e0795fd5`, load 4 lb in slot 1 and 8 lb in slot 5, and send it. The link is the one in the address bar, which happens only for the right twin. So a friend can check an answer before the toss, though all their other help is free too.
4. **Is a second toss acceptable when storage is full?** README.md says that an unsaved move lasts only until a reload. I lost a toss that way, saw the answer and reloaded, and the same log was untossed and worth 10. The page does warn that it couldn't save.
