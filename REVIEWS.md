# Reviews

## 2027-01-09, at aea29dd

I drove the released site in Chromium. I tried 40 ways of writing a number or an address, the screen
against the download and the clipboard, printing in dark mode, odd pastes, Japanese input, double
clicks, a split, two tabs with one asleep, full and blocked storage, damaged copies, a killed browser,
and up to 10,000 notes in each month. Six random sessions of about 50 steps each (paste, drag, accept,
rearrange, close the month, Undo, reload, reopen a copy) agreed with a model of my own on every
heading's count, comparison and which notes it may quote. None of the three bugs is in the new box for
contact details.

### Bugs, worst first

**1. An unclosed quotation mark and a later inch mark turn all the calls between them into one note.**
Paste these five lines, and press Add:

    "Worst thing I ever bought, she said
    Won't charge
    No sound
    Dead pixels on the 55"
    Late parcel

- Right: five notes, each as typed, or else a warning. They're five calls, and each should be counted
  once and quoted exactly.
- Seen: the form picks "Each spreadsheet row" by itself, and adds 2 notes. The first has four calls in
  it and has lost both marks. Once they're sorted, the report says "2 notes, all sorted." and quotes
  the four as one customer. The only hints are the form's count and its preview of the first note.
- The same happens to rows, where the quotation also takes in other columns. With ⇥ for a tab,
  `Aiko⇥"Never again, she said`, `Ben⇥No sound at all`, `Cara⇥Cracked her 13"` and `Dev⇥Late parcel`
  give 2 notes, and the report quotes the names Ben and Cara.
- Ditto marks vanish: the four lines `Won't charge`, `"`, `"` and `Screen dim` give 2 notes.
- A real cell with line breaks can look the same, and an earlier ticket kept the cutting as it is, so
  the owner may prefer a warning to a different cut.

**2. The report undercounts a theme whose word takes a plain -ing or -ed.** Put "Backlight bleed in one
corner", "Backlight bleeding at the top", "It died overnight", "It dies at noon" and "Used it twice"
under Screen. Follow "backlight bleed", "die" and "use".
- Right: 2, 2 and 1. README.md says that a theme ignores -ing, -ed and -e, and the misses that it gives
  are a doubled letter and "TVs".
- Seen: "backlight bleed: 1 note", "die: 1 note" and "use: 0 notes". "speed" misses "speeding" too.

**3. A note that has only a parent's name can be sent to a child, as a strong suggestion.** Press "Try
one in Japanese", and paste 注文, which is the name of a top heading.
- Right: it's suggested for 注文. README.md says "A note that has only a parent's name is suggested for
  the parent", and the note says nothing of a late delivery.
- Seen: it's suggested for 注文 › 配送の遅れ (late delivery), and "Accept 1 strong" files it there.
- In English, put "Battery drains fast" under Battery › Drains and "Back is bulging" under Battery ›
  Swelling. The note "Battery" is then a strong suggestion for Drains.

### For the owner to decide

I saw each of these. They follow the ticket or look deliberate, but could hurt.
- **Some contact details are still quoted with the box ticked:** 090。0000。1234, 090・0000・1234,
  090/0000/1234, 090〜0000〜1234, 090─0000─1234, 555-0104, jo_@example.com and taro.@docomo.ne.jp. The
  first matters most, as 。 is what the dot key types in Japanese. Should it count as a dot?
- **A date and a time count as a phone number.** "2027-01-04 09:15 Flat by noon" has ten digits before
  its colon. If the desk stamps every note that way, the ticked report has no quotations at all.
- **A theme misses a word that's joined by a hyphen.** "USB" misses "USB-C port", "battery" misses
  "battery-related", and "Wi-Fi" misses Ｗｉ−Ｆｉ written with a minus sign. It also counts too much:
  "X200" counts "X200S", and "car" counts "customer care".
- **Closing a month erases the report's title.** Neither the dialog nor README.md says so.
- **"Start over" erases what another tab added while its dialog was open,** without asking again as
  closing a month does. Undo brings it back, until a reload.
