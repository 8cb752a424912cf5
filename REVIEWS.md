# Reviews

## 2027-01-09, of commit 9615349

Two small bugs were found. Neither makes a figure wrong or loses her own design.

### What was tried

- 60,000 random sheds and fields were run to ten. None panicked, the water and the campers added up, and
  nothing that was fitted overloaded the cable. "Find the cheapest that works" agreed with a plain search
  of every shed on 120 more. Each heater and room heater was tried on every supply, with and without a pump.
- The built page, in Chromium: odd rates, typing and then clicking elsewhere, Undo around parts that are
  ruled out, one link after another, Back and reload, damaged links and saves, changing the shed while it
  plays, the fullest shed, the search on six full rows (6 seconds), a phone's width and printing to A4.
- 44 sessions of random steps in the simulated browser, none of which panicked.

### Bugs

1. **After the browser's Back button, a reload swaps the design on show, and can lose changes to a link's.**
   - Input: in one tab, pick 3 cubicles. Open `/?design={"shed":{"cubicles":1}}` and pick 5 min timers.
     Open `/?design={"shed":{"cubicles":4}}`. Press Back, which shows 1 cubicle and the timers. Reload.
   - Right: the design that was on show, with 1 cubicle and 5 min timers. The notice says that it "goes when
     you close the tab", and a link's changes otherwise outlast a reload.
   - It showed 4 cubicles and no timers, with Undo disabled.
   - It also happens with one link. Pick 3 cubicles, open the first link, and press Back, which shows her own
     design. Pick 5 min timers and reload, and the link's design is there instead. "Back to mine" recovers hers.
   - Both need Chromium to bring the earlier page back from memory, which it did each time.

2. **The reason that a room heater is ruled out can say that it fits.**
   - Input: from the default design, pick the 1 kW room heater, the 6 kW immersion and a 100 L cold tank.
   - Right: figures that show a shortfall, since it needs 1,000 W and 990 W are left. README.md says that
     the page says why it's ruled out.
   - It said "The 1 kW room heater is ruled out. It needs 4.3 A, and the hookups and the rest of the shed
     leave 4.3 A." Ruling it out is right.
   - The two figures are also equal on three other supplies: 63 A with 3 × 10 A and the same shed, 63 A with
     2 × 16 A and no cold tank, and 50 A with 2 × 16 A, the 3 kW immersion and no cold tank.

### For the owner to decide

README.md already gives the first three as limits or rules.

- **Should a day that the heater couldn't supply get a warning?** Take the best shed for the starting year,
  show Easter, and set the evening to 200%. The heat pump is billed for 26.2 kWh, though it takes 1 kW and
  so at most 24 kWh a day. The page says "All 15 campers get a good shower", with no warning by the cost.
- **Should "Start again" and then a reload lose the design?** It does, with her rates and her year. The
  button doesn't ask first, and is next to "Copy link".
- **Should the search say what the room heater really costs?** With 3 people on each pitch, the cheapest shed
  is £2,270, with a 6 kW immersion. With the £70 room heater it's £2,620 and burns LPG, since the cable can't
  carry both. Nothing says that the cable is why.
- **Should the printout ignore the zoom?** After "Zoom in" twice, it has only that patch of the drawing,
  without the heater or the tanks.
- **Should she be told if her saved design can't be read?** The page opens at the default and says nothing.
  The old text is kept in the browser, but the page can't bring it back. This was only seen by damaging the
  saved text by hand.

## 2027-01-09, a second review, of commit da9c6ff

Four bugs were found, all in the page and none in the model's sums. The two above weren't tried again.

### What was tried

This looked where the first review didn't. Touch and high contrast were Chromium's emulations of them, and
no real phone was used.

- Touch, high contrast, the keyboard, a phone on its side, and printing in dark mode or under a notice.
- 3,000 random steps on the built page. After each, the tiles, the price, the day, the year and the campers'
  table agreed with sums done apart from the program. 146 suggestions each gave what they promised.
- Her own design with a second tab, a frozen tab, and Back and Forward. It was never lost. Also 261 Undos in
  a row, and links that were cut short or had tracking added.
- 5,000 random sheds, each again with a bigger tank, pipe or heater, or in August. More hot water made a
  worse morning just once, with the LPG boiler and 210 L in place of 120 L. More water never weakened more showers.
- 288 mornings of queues, and none had washing up left at ten without its cost being marked as understated.
- The year's search in a hidden tab. It hadn't ended after four minutes, but did 2 seconds after the tab was
  shown, so it isn't counted as a bug.

### Bugs

1. **On a touch screen, scrolling the page can change her water pipe, and the change is saved.**
   - Input: at 390 × 800 with touch, open "The field". Put a finger on the "Water pipe" line, near its right
     end and well away from the knob, and swipe straight up to scroll.
   - Right: the page scrolls, and the pipe stays at 14 L/min, since she chose nothing.
   - The page scrolled, and the pipe became 26 L/min, which outlasted a reload. "Find the best for my year"
     then gave 3 cubicles and said that it "pleases everyone all year". On her real pipe, that shed gives
     1,520 of 1,700.
   - The charts do the same, and on a phone they lie between the first screen and the choices. One swipe up
     from their right moved the clock from 7:59 to 9:33, and it stayed there when the shed was changed. README.md
     says that the drawing shows the first lukewarm shower until she plays the morning or drags along the charts.
   - A bare slider in Chromium does this too, so other browsers may differ.

2. **Changing her own design in one tab wipes the Undo of a link's design in another.**
   - Input: pick 3 cubicles. In a second tab, open `/?design={"shed":{"cubicles":1}}`, pick 5 min timers, set
     electricity to 31 and press "Start again". In the first tab, pick eco heads. Go back to the second.
   - Right: Undo brings back 1 cubicle, the timers and 31. README.md says that every change to the design can
     be undone until a reload or until "another tab changes it", and that a link is open "in that tab alone".
     Nothing changed the link's design, and "Start again" doesn't ask first because it can be undone.
   - Undo was disabled, with no notice, and her changes to the link's design were lost.

3. **In high contrast, nothing shows which choices are picked.**
   - Input: open the page with forced colours on, as Windows' contrast themes set them.
   - Right: the picked tile in each row stands out, as the picked tab and speed do.
   - Under "The shed", the picked tiles looked just like the rest, in all eight groups. The black line that
     marks the time on the charts turned white, on a near-white ground.

4. **On a touch screen, the rows of "My year" are cut short.**
   - Input: open the default design with touch, at a width of 360, 390 or 820.
   - Right: "Easter", "3 a pitch" and "Busy". The year's ticket (commit 1875cda) says that the panel "has to
     read well on a phone".
   - The rows read "Easter, 3 a pi…, B…", "August, 4 a pi…, B…" and "Octo…, 2 a pi…, Lazy", even with half of
     the tablet's width empty. With a mouse they're whole at 390, so narrowing the window doesn't show it.

### For the owner to decide

- **Should the plumber's sheet say how busy its morning was?** Pick eco heads, the LPG instant and Lazy. The
  download opens with "All 20 campers get a good shower", and doesn't say that this morning is a lazy one.
  Its August row, with the same 20 campers at Busy, has 11 of 20.
- **Should the download give her rates?** The printout has them and the evening's share, and the download has
  neither. So its "Water, 1,260 L" doesn't show that a third of that is a guess for the evening.
- **Does a shed "please everyone" if its hot tap runs cool?** With 1 on each pitch and Rush, the cheapest shed
  has a 120 L tank, and the last camper washes up at 30 °C. Nothing warns of it, since only showers are judged.
- **Should a double click on a row's × remove two rows?** On the first row, it removes Easter and then
  August, which has moved under the pointer. Undo brings them back.
