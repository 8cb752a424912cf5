# Reviews

## 2027-01-09, of commit 9615349

Two small bugs were found. Neither makes a figure wrong or loses her own design.

### What was tried

- 60,000 random sheds and fields were run to ten. None panicked, the water and the campers added up, and
  nothing that was fitted overloaded the cable. "Find the cheapest that works" agreed with a plain search
  of every shed on 120 more. Each heater and room heater was tried on every supply, with and without a pump.
- The built page, in Chromium: odd rates, typing and then clicking elsewhere, Undo around parts that are
  ruled out, one link after another, Back and reload, damaged links and saves, changing the shed while it
  plays, the fullest shed, the search on six full rows (6 seconds), a phone's width and printing to A4.
- 44 sessions of random steps in the simulated browser, none of which panicked.

### Bugs

1. **After the browser's Back button, a reload swaps the design on show, and can lose changes to a link's.**
   - Input: in one tab, pick 3 cubicles. Open `/?design={"shed":{"cubicles":1}}` and pick 5 min timers.
     Open `/?design={"shed":{"cubicles":4}}`. Press Back, which shows 1 cubicle and the timers. Reload.
   - Right: the design that was on show, with 1 cubicle and 5 min timers. The notice says that it "goes when
     you close the tab", and a link's changes otherwise outlast a reload.
   - It showed 4 cubicles and no timers, with Undo disabled.
   - It also happens with one link. Pick 3 cubicles, open the first link, and press Back, which shows her own
     design. Pick 5 min timers and reload, and the link's design is there instead. "Back to mine" recovers hers.
   - Both need Chromium to bring the earlier page back from memory, which it did each time.

2. **The reason that a room heater is ruled out can say that it fits.**
   - Input: from the default design, pick the 1 kW room heater, the 6 kW immersion and a 100 L cold tank.
   - Right: figures that show a shortfall, since it needs 1,000 W and 990 W are left. README.md says that
     the page says why it's ruled out.
   - It said "The 1 kW room heater is ruled out. It needs 4.3 A, and the hookups and the rest of the shed
     leave 4.3 A." Ruling it out is right.
   - The two figures are also equal on three other supplies: 63 A with 3 × 10 A and the same shed, 63 A with
     2 × 16 A and no cold tank, and 50 A with 2 × 16 A, the 3 kW immersion and no cold tank.

### For the owner to decide

README.md already gives the first three as limits or rules.

- **Should a day that the heater couldn't supply get a warning?** Take the best shed for the starting year,
  show Easter, and set the evening to 200%. The heat pump is billed for 26.2 kWh, though it takes 1 kW and
  so at most 24 kWh a day. The page says "All 15 campers get a good shower", with no warning by the cost.
- **Should "Start again" and then a reload lose the design?** It does, with her rates and her year. The
  button doesn't ask first, and is next to "Copy link".
- **Should the search say what the room heater really costs?** With 3 people on each pitch, the cheapest shed
  is £2,270, with a 6 kW immersion. With the £70 room heater it's £2,620 and burns LPG, since the cable can't
  carry both. Nothing says that the cable is why.
- **Should the printout ignore the zoom?** After "Zoom in" twice, it has only that patch of the drawing,
  without the heater or the tanks.
- **Should she be told if her saved design can't be read?** The page opens at the default and says nothing.
  The old text is kept in the browser, but the page can't bring it back. This was only seen by damaging the
  saved text by hand.
