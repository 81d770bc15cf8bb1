# Sorting What Customers Said

This web page is for help desk staff who have hundreds of short call notes and a monthly report to
write. You paste the notes, and drag a few under headings of your own. The page suggests homes for the
rest, in English or Japanese, and writes a counted outline with quotations. It has no server, and the
notes stay in your browser. It's written in Stet, whose pages are experimental, and has only been
tried in Chromium.

## Your first report

Run `stet run --watch`, which needs Node 22.15 or later, and open http://127.0.0.1:8080. To put the
page on a host, run `stet release`, which writes it to site/dist.

Paste these notes into the box, and press **Add 6 notes**.

```
Battery flat by noon
Screen cracked at the corner
Battery swollen
Flat by noon again
Cracked after one drop
Late parcel
```

1. Drag "Battery flat by noon" to **New heading**, name it Battery, and press **Save**.
2. Do the same with "Screen cracked at the corner", and name that heading Screen.
3. The page now suggests Battery for "Battery swollen" and "Flat by noon again", and Screen for
   "Cracked after one drop". Press **Accept 3 strong**. "Late parcel" has no match, and stays unsorted.
4. Open **Report**, and press **Copy as text**. You get this.

```
What customers said
5 of 6 notes sorted. The counts and shares leave out the rest.

1 Battery: 3 (60%)
    “Battery flat by noon”
    “Battery swollen”

2 Screen: 2 (40%)
    “Screen cracked at the corner”
    “Cracked after one drop”
```

You can also print or download the report. Drag one heading into another to nest it, and look at
**Ideas** for headings that could be split and themes that run across branches. The ⋮ menu saves and
opens copies, and starts the next month. The first screen offers two sample months to explore.

## What is proved, and what is only tested

A rule below that's marked **Proved** holds for every input, and one that's marked **Checked** is
enforced by the compiler. **Everything else is only tested, at most.** The proofs cover the code that
works out each answer, and don't say that it can't stop with an error. The page itself is only tested,
for every rule. Tests check that each control passes on the right notes, heading or option, and that
the screen, the printout, the clipboard and the downloads show the answer unaltered.

The first four rules are those of the brief, SPEC.md.

### Each note is counted once under every heading above it

- **Proved:** A heading's count is the number of notes at or below it, which equals its own notes plus
  its children's counts. The top headings and the unsorted notes add up to all the notes. No heading is
  inside itself, and no note is under a heading that has gone.
- **Proved:** The report has just one line for each heading, or for each top heading if subheadings are
  off. "Under no subheading" counts the notes directly under a heading, and "sorted" those under any.
- The lines' order, numbering, shares and wording are only tested. Shares are of the sorted notes, and
  are rounded, so they may not add up to 100%.

### Suggestions never move a note placed by hand

- **Proved:** Only unsorted notes get a suggestion. Accepting suggestions, even ones that are out of
  date, leaves every placed note as it was. An accepted note counts as placed from then on.
- **Proved:** A placed note keeps its heading unless it's moved by hand, split off or deleted, or its
  heading is removed. Each of those touches no other note. A heading keeps its parent unless it's
  moved, or that parent is removed.
- **Checked:** A suggestion's button can't move, split off or delete a placed note, move or remove a
  heading, undo, or open other work. Nothing stops new code from making it start the next month, forget
  the last, or save an outline of its own.

### Unaccepted suggestions never influence later ones

- **Proved:** A heading learns only from headings' names and the notes placed directly under it, last
  month or this. Each suggestion is worked out by itself, from what the headings have learned and how
  rare each character sequence is. The saved work has no place for a suggestion.
- Which names a heading learns, and what counts as rare, are only tested. Rarity comes from all this
  month's notes, sorted or not, and last month's that are under a heading. So pasting or deleting notes
  can alter a suggestion. With the other unsorted notes deleted, 7 of the samples' 94 would change.

### Every quotation is the exact text of a note in that branch

- **Proved:** A heading quotes only notes in its branch, exactly, and no change to the outline rewrites
  a note. The report's text has every line in order, with its quotations beneath it, byte for byte.
- **Proved:** A heading only has fewer quotations than you asked for if it has run out of different
  notes. It passes over those of a subheading that's shown, and any that are kept out for their contact
  details.
- Which notes are chosen is only tested. Starred notes come first, and then typical ones. Two may be one
  remark in different spellings, such as "Won't charge" and "won't charge".
- "Download the notes" isn't the report, and alters a note that a spreadsheet could run as a formula or
  read as a number.

## The other rules, and their limits

### Pasting

- A note can be a line, a paragraph, or one column of a spreadsheet row. Rows are guessed only if they
  all have as many cells.
- Pasting drops the space around a note, makes its line endings alike, and takes off the marks that a
  spreadsheet puts round a cell with a line break, a tab or a quotation mark.
- **Proved:** Adding a paste leaves every heading, and each note that's there, as it was.
- The text in the box outlasts a reload or Cancel, but not closing the tab. So pasting again after
  Cancel adds to it, with no question about the repeats.
- The form's choices start afresh after adding, emptying the box, closing the form or a reload. Its
  two questions, below, are also asked again whenever the text is altered.
- If Add finds that another tab's changes alter what it would add, it adds nothing. It keeps the text,
  and shows the question or the new count.

**The form lists a spreadsheet's columns,** with a sample of each. It starts at the wordiest, and
returns there if the chosen one goes. A long list scrolls, so that Add and Cancel stay in view.

- With "The first row is column titles" ticked, that row names the columns, makes no note, and doesn't
  count towards the wordiest. A column with a blank title keeps its number.
- A row that's blank in the chosen column makes no note, and the form says how many there are. One
  that's blank all the way across is neither counted nor taken for the titles.
- **Proved:** A column's notes and its blank cells add up to its cells. Cutting the text into cells is
  only tested, so it isn't proved that every row is accounted for.

**It asks before joining lines,** in any column, since a cell with line breaks looks just like calls
between two stray quotation marks. It shows the lines, and until it's told, it has no count and no
question about repeats.

- "Keep these lines together" takes them for one row. "Every line is its own call" makes each a row,
  and leaves the marks and all that's between them as typed.
- One answer covers the whole paste, so paste real cells with line breaks apart from stray marks.
- **Proved:** Without "Keep these lines together", no cell has a line break. While an answer is awaited,
  there are no columns to take notes from. Finding the lines to ask about is only tested.

**It asks about repeats,** since words can't tell a new call from a repeated paste. Identical notes
within one paste are separate calls.

- **Proved:** An answer is needed just when a pasted note has exactly the text of one that's there,
  sorted or not. With "I've pasted some of these before", each note that's there leaves out one pasted
  note with its text, earliest first. Otherwise nothing is left out. The rest are added in order, unsorted.
- Leaving notes out is only right if the paste has all the earlier calls with those words, and it brings
  back a note that was deleted.
- **Checked:** Only that code and the samples can add a note.

### Sorting by hand

- A note that's dropped back in its own list stays put. A ticked note moves with the rest of the
  selection, even if it's out of sight.
- Without a mouse, tick notes and press M, or press ? for the other keys. M, N, / and ? do nothing while
  the outline has the focus, as it does once a heading is clicked. "Move to…" still works then.
- **Proved:** "Move to" lists first every heading whose whole name was typed, at any depth, in the
  outline's order. It's only tested that case and width are ignored, and that next come headings with
  the text in their name, and then in their path.
- A name that a sibling has is refused. If moving or removing a heading brings two of one name together,
  they stay separate.

### Suggestions

You can accept suggestions singly or together, and the words that led to each are highlighted.

- **Proved:** A suggestion stops at a parent when its children are too close to call. At every level, it
  only goes into a branch that scores over a third more than each sibling. It does go into one, unless
  that's a faint match or the parent scores at least as well. A close call is never strong, and offers
  just the children that no sibling leads by over a third. Between top headings, it offers only those.
- The scores, and what counts as faint, are only tested. The page compares spellings, and knows no
  synonyms.
- A note that has only a parent's name is suggested for the parent. But if a subheading's name or notes
  are like it too, it may be suggested for that, even strongly.
- Part of a word in a heading's name is at most a weak match, if it's under half of the word or is a
  single kanji. A longer likeness may mislead, as "came" does for Camera.
- Filler words are passed over, even when they're the subject. "Can't make calls" has no match for
  Calls, and "Won't turn off" is strong for "Won't turn on". The lists of fillers, and the names that
  the page offers, are made for English and Japanese.
- On each sample, at least three quarters of the unsorted notes get the answer that was written for
  them. The samples are made up, and the thresholds were chosen with them, so expect less of real notes.

### Splits and themes

- A split is your own move, so it may move notes that were placed by hand, and it's shown note by note
  first. **Proved:** It moves only the chosen notes of that heading, to a new child of it.
- A very mixed heading may get no split, and a theme that's in over a third of the sorted notes is never
  proposed.
- Following a theme moves nothing, and puts it in the report. If you type one that's taken for a theme
  that you follow, the page says so.
- **Proved:** Following adds the phrase at the end, or changes nothing if it's taken for one that's
  there. Dropping removes only the theme with exactly that spelling.
- **Proved:** A theme counts each sorted note that's found to have its phrase once, in that note's top
  branch, and no unsorted note.

Finding the phrase, and which phrases are taken for one theme, are only tested. They go by these rules.

- A theme ignores regular plurals, and -ing, -ed, -er and -e, so "charger" counts "charging". A form
  that two words would share goes to one, so "used" belongs to "use" and not "us", and "feed" isn't a
  form of "fee". Two-letter words only take endings if they're on a short list, with "go", "do" and "be".
- A + or % directly after a theme's word has to be directly after it in the note, full-width or not. A
  theme without the sign counts notes with it too. Other signs aren't told apart, so "2.1" counts "2/1",
  "£80" counts "80", and "C++" is taken for "C+".
- A theme can count too little. "die" misses "dying", "drop" misses "dropped", "TV" misses "TVs", and
  "USB" misses "USB-C". "Wi-Fi" misses spellings with ー or a minus sign, and any phrase is missed if a
  line break cuts it.
- It can also count too much. "X200" counts "X200S", "car" counts "care", and コード counts パスコード.

### Contact details

"Keep contact details out" is ticked at first. It's saved and undone like the report's other options,
and keeps its setting when a month closes.

- **Proved:** While it's ticked, no note with a phone number or an email address is quoted, even a
  starred one. A phone number is ten or more digits, with at most three spaces, dashes, dots or round
  brackets between one digit and the next. An email address is an @ with a Latin letter or a digit
  directly on each side. Nothing else is taken for a contact detail.
- Which characters count as those is only tested. Full-width forms count, and the dashes include ー, ｰ,
  –, — and the minus sign. A tab or a line break is a space, é is a Latin letter, and invisible
  characters are passed over.
- This means that **names and postal addresses are still quoted.** So are 555-0104,
  jo_@example.com, and a number that's broken up by anything else, such as /, ・ or 。. A long order
  number is kept out, and so is a date with a time, such as 2027-01-04 09:15.
- **Proved:** The box alters only quotations, and not the report's lines, order, numbers, titles or
  counts. That it alters no share, comparison, theme or suggestion is only tested, as is that a line
  keeps its quotations if none has contact details.
- Nothing is blacked out. Your title, headings and themes aren't checked, and the sorting screen,
  "Download the notes" and a saved copy have every note in full.
- Beside the box, ticked or not, is a number that isn't part of the report, and is hidden if it's 0.
  **Proved:** It counts this month's sorted notes that have contact details.

### Last month

**"Start the next month" closes this one.** It keeps the headings and themes, and erases the report's
title and the stars. Only one past month is kept.

- **Proved:** Closing leaves no notes in this month. Last month is then just the sorted ones, with their
  words and headings, or if none was sorted, it stays as it was. So an unsorted note is gone, outside
  Undo, and teaches nothing.
- The dialog says how many notes are kept and dropped, and warns if an older month will go. If another
  tab makes that untrue meanwhile, it asks again, and so does "Forget last month".
- Last month is saved and shared with the rest of the work. It counts as work even with no headings or
  notes left, so the first screen doesn't come back.

**Last month's notes teach** just as placed notes do, and add to the words that a heading shows. The
heading says so if its branch has any. They play no part in proposed themes or the question about repeats.

- A heading's pane lists its branch's, folded away. You can move them to another heading or a new one,
  with this month's or alone. They can't be starred, unsorted or deleted, so a selection that has one
  has no Delete, and can't go back to be sorted.
- **Proved:** They keep their headings unless they're moved by hand, or go to the parent of one that's
  removed. No sorting or rearranging changes their number or their words. Moving or forgetting them
  leaves this month's notes, and the headings, as they were.
- Those directly under a removed top heading stop teaching, and are listed nowhere. They still count in
  last month's total and themes, and only Undo puts them back.

**The report compares** each heading's branch, as the outline stands now, and each followed theme.

- **Proved:** A heading's figure is the number of last month's notes at or below it, which equals its
  own plus its children's. The top headings and the notes under none add up to the total. A theme's
  figure is the number found to have its phrase. A rise or fall is right for the two figures that it's
  given. That each figure is put beside the right heading or theme is only tested.
- **Proved:** A heading has no figure just when it was made since the month closed, and its branch has
  none of last month's notes.
- With no figure, the report says "new heading", even if one that was removed had the same name.
- Last month never alters this month's counts, shares, order or quotations. **Checked:** The code for
  the report's lines and text, themes, splits and "Download the notes" can't read it from the outline.
  That quotations and splits are weighed by this month's words alone is only tested.
- With "Compare with last month" unticked, the report is just what it would be with no last month. The
  box is ticked whenever it appears, and keeps its setting when one last month replaces another.

### Saving, Undo and other tabs

- Your work outlasts a reload, and a change keeps what other tabs have saved. Tabs have no lock, so if
  two save within about 5 ms, one change can be lost. The page only saves when you act.
- Undo goes back 100 steps, until a reload or a change in another tab.
- "Start over" and opening a copy replace everything, including last month and whatever another tab
  added while their dialog was open. Undo brings it back.
- A saved copy brings back all the work. **Proved:** Once its file has been read, bringing it in keeps
  every note's text, in order, in both months, and which headings are new.
- **Proved:** A note or heading that's new, or comes from a copy, never gets the id of an earlier one, so
  a dialog or a tab that's out of date can't mistake one for the other. That no save frees an id, or
  gives a note's id to other words, is checked on every call. The ids start again if the browser's
  storage is erased or unreadable.
- Older saved work and copies still open. If they have no last month they open without one, and if they
  have no setting for contact details the box is ticked. Two themes that are taken for one are both kept.
- An older version of the page may quote contact details, and drop last month when it saves, so reload
  any tab that has one.

## The code

| Folder | What's in it |
|-|-|
| site/src/rules | Plain functions, with their claims and tests. Begin with outline.stet, and then suggest.stet |
| site/src/state | The page's vars, and what its handlers do |
| site/src/views | The markup, with each view's styles beside it |
| site/src/samples | The two sample months |
| site/src | app.stet, with the claims about what each control can reach, and the page's tests |

`stet prove --thorough` proves the claims, and `stet test` runs the tests, which need Chromium. The
page's tests are filed by subject, as in pasting.tests and themes.tests, and each file begins by saying
what belongs in it. They share the steps in helpers.tests, and app.tests follows the example above.
With 1,100 notes, a drop takes about a tenth of a second.

The page uses Stet's look, tree, panes, undo, dialogs, toasts, tabs, menus, tooltips, shortcuts,
combobox, file button and icons. Notes are dragged with extra/sortable's `dragging` helper and not its
lists, since they're dropped on a tree's rows, several at a time, and have no order. The report doesn't
use extra/data_table, since it's a nested document with quotations, and has nothing to sort or filter.
