# Reviews

## 2027-01-09, second review, at 08ffdad

I drove the released site in Chromium, where the review below didn't: new headings with few notes, the
keyboard, the Move dialog, splits and proposed themes, and which notes get quoted. These held: touch
drags, dragging headings, keys in dialogs, control characters, a five-page printout, scrolling through
1,400 notes of uneven height, a note of 75,000 characters, and 200 headings. The slowest step took under
2 seconds. I saw no lost note, no wrong count for a heading and no panic. The code hasn't changed since
the first review, so its three bugs still stand.

### Bugs, worst first

**1. A heading's name draws unrelated notes as strong suggestions, on three or four shared letters.**
Paste these six lines:

    Charged twice for one order
    Battery flat by noon
    Screen flickering
    Speaker buzzing
    Not pairing
    Late parcel

Start the heading Billing with the first note, and Battery with the second.
- Right: no match for the other four, or at most a weak one. They have no word in common with either
  heading or its note, and strong suggestions are offered to be accepted all at once.
- Seen: the three that end in -ing are strong suggestions for Billing. After "Accept 3 strong", the
  report says "Billing: 4 (80%)", and quotes "Not pairing" and "Speaker buzzing". If the heading is
  called Bills, none of them has a match.
- It happens in a full month too, though less. In "Try a sample month", add an empty heading called
  Overheating. "Loses about 30% overnight on standby." leaves Battery › Drains quickly, and is a strong
  suggestion for it. Likewise Camera takes "Stayed in all day and the courier never came.", and Pricing
  takes "Just rang to thank Priya for her patience."

**2. Following one theme can remove another, and a theme counts notes that don't have it.** Put "Galaxy
S24+ cracked", "Galaxy S24 dim" and "Galaxy S24 slow" under Screen. Follow "S24", and then "S24+".
- Right: both themes are in the report, and S24+ has 1 note. They're different products, and README.md
  only says that a theme ignores plurals and four endings.
- Seen: "S24" goes from Ideas and from the report without a word, and the report says "S24+: 3 notes".
- Other signs are ignored too. "80%" counts "Wants a refund of £80" and "Waited 80 minutes", and "2.1"
  counts "Bought on 2/1".
- An earlier ticket let themes "match as loosely as they do now", so the owner may accept the counts.
  It didn't speak of one theme replacing another.

**3. Typing a heading's exact name in "Move to" can file the note under another.** Make the headings
Headphones and Phone, in that order. Tick "Phone is dead", press M, type Phone and press Enter.
- Right: it goes under Phone, whose whole name was typed.
- Seen: it goes under Headphones, which is listed first and highlighted. No message says where it went.
  "Charging" goes to an earlier "Not charging" in the same way.

**4. M, N, / and ? do nothing while the outline has the focus.** In the sample month, tick a note, click
Refunds to see what's there, and press M.
- Right: the Move dialog opens. README.md says "tick notes and press M. Press ? for the other keys."
- Seen: nothing happens, though the bar says "1 selected". M worked before the heading was clicked.

### For the owner to decide

I saw each of these. They look deliberate, or are limits of the method, but could hurt.
- **The biggest theme of a month is never proposed.** With 15 notes in three branches, "firmware
  update" is proposed when 3 have it, but not when 6 or 12 do. Anything in over a third of the sorted
  notes is passed over, and README.md doesn't say so.
- **The most mixed headings get no split.** With all 110 English sample notes under one heading, none is
  proposed, though they cover batteries, Wi-Fi, screens, sound and refunds. Nor is one when the sample's
  63 unsorted notes are put under Other.
- **Filler words can be the subject.** With "Can't make calls" placed under Calls, a second "Can't make
  calls" has no match, and nor has 電話 for the heading 電話. "Won't turn off" is a strong suggestion for
  "Won't turn on", and if both are headings, even their exact names are close calls.
- **Cancel keeps the paste, so pasting again doubles it.** Paste "Won't charge", "No sound" and "Late
  parcel" into "Paste notes", cancel, reopen it and paste them again. The new text goes on the end of the
  old, and there's no question about repeats. It adds 5 notes, one of them "Late parcelWon't charge".
- **A tick that's out of sight still counts.** Tick a note in Screen's pane, and go back to Ideas. Search
  for "refund", press "Select these" and drag the two to Refunds. Screen's note goes too, and the only
  hint is that the selection counts 3.
- **Both quotations can be the same remark.** Put "Won't charge" six times under Battery, with "won't
  charge" three times, "Won't charge.", "Flat by noon", "Flat after an hour" and "Back is bulging". The
  report quotes "Won't charge" and "won't charge".
- **A Japanese theme counts longer words.** コード (cord) counts パスコード (passcode) and バーコード
  (barcode). And "Wi-Fi" misses WiーFi, where ー is what the dash key types in Japanese.

## 2027-01-09, at aea29dd

I drove the released site in Chromium. I tried 40 ways of writing a number or an address, the screen
against the download and the clipboard, printing in dark mode, odd pastes, Japanese input, double
clicks, a split, two tabs with one asleep, full and blocked storage, damaged copies, a killed browser,
and up to 10,000 notes in each month. Six random sessions of about 50 steps each (paste, drag, accept,
rearrange, close the month, Undo, reload, reopen a copy) agreed with a model of my own on every
heading's count, comparison and which notes it may quote. None of the three bugs is in the new box for
contact details.

### Bugs, worst first

**1. An unclosed quotation mark and a later inch mark turn all the calls between them into one note.**
Paste these five lines, and press Add:

    "Worst thing I ever bought, she said
    Won't charge
    No sound
    Dead pixels on the 55"
    Late parcel

- Right: five notes, each as typed, or else a warning. They're five calls, and each should be counted
  once and quoted exactly.
- Seen: the form picks "Each spreadsheet row" by itself, and adds 2 notes. The first has four calls in
  it and has lost both marks. Once they're sorted, the report says "2 notes, all sorted." and quotes
  the four as one customer. The only hints are the form's count and its preview of the first note.
- The same happens to rows, where the quotation also takes in other columns. With ⇥ for a tab,
  `Aiko⇥"Never again, she said`, `Ben⇥No sound at all`, `Cara⇥Cracked her 13"` and `Dev⇥Late parcel`
  give 2 notes, and the report quotes the names Ben and Cara.
- Ditto marks vanish: the four lines `Won't charge`, `"`, `"` and `Screen dim` give 2 notes.
- A real cell with line breaks can look the same, and an earlier ticket kept the cutting as it is, so
  the owner may prefer a warning to a different cut.

**2. The report undercounts a theme whose word takes a plain -ing or -ed.** Put "Backlight bleed in one
corner", "Backlight bleeding at the top", "It died overnight", "It dies at noon" and "Used it twice"
under Screen. Follow "backlight bleed", "die" and "use".
- Right: 2, 2 and 1. README.md says that a theme ignores -ing, -ed and -e, and the misses that it gives
  are a doubled letter and "TVs".
- Seen: "backlight bleed: 1 note", "die: 1 note" and "use: 0 notes". "speed" misses "speeding" too.

**3. A note that has only a parent's name can be sent to a child, as a strong suggestion.** Press "Try
one in Japanese", and paste 注文, which is the name of a top heading.
- Right: it's suggested for 注文. README.md says "A note that has only a parent's name is suggested for
  the parent", and the note says nothing of a late delivery.
- Seen: it's suggested for 注文 › 配送の遅れ (late delivery), and "Accept 1 strong" files it there.
- In English, put "Battery drains fast" under Battery › Drains and "Back is bulging" under Battery ›
  Swelling. The note "Battery" is then a strong suggestion for Drains.

### For the owner to decide

I saw each of these. They follow the ticket or look deliberate, but could hurt.
- **Some contact details are still quoted with the box ticked:** 090。0000。1234, 090・0000・1234,
  090/0000/1234, 090〜0000〜1234, 090─0000─1234, 555-0104, jo_@example.com and taro.@docomo.ne.jp. The
  first matters most, as 。 is what the dot key types in Japanese. Should it count as a dot?
- **A date and a time count as a phone number.** "2027-01-04 09:15 Flat by noon" has ten digits before
  its colon. If the desk stamps every note that way, the ticked report has no quotations at all.
- **A theme misses a word that's joined by a hyphen.** "USB" misses "USB-C port", "battery" misses
  "battery-related", and "Wi-Fi" misses Ｗｉ−Ｆｉ written with a minus sign. It also counts too much:
  "X200" counts "X200S", and "car" counts "customer care".
- **Closing a month erases the report's title.** Neither the dialog nor README.md says so.
- **"Start over" erases what another tab added while its dialog was open,** without asking again as
  closing a month does. Undo brings it back, until a reload.
