# Sorting What Customers Said

A web page that turns a help desk's call notes into a counted outline for the monthly report. It has
no server, and the notes stay in the browser. It's written in Stet, whose pages are experimental, and
has only been tried in Chromium.

    stet run --watch    # serves it at http://127.0.0.1:8080, with Node 22.15 or later
    stet release        # writes the site to site/dist

## Using it

1. **Paste** the notes, or try a sample month in English or Japanese. A note can be a line, a
   paragraph, or one column of a spreadsheet row. Rows are guessed only if they all have as many
   cells. What's in the box outlasts a reload, but not closing the tab.
2. **Drag** a few under headings of your own, and drag headings into each other to nest them.
   A note that's dropped back in its own list stays put. Without a mouse, tick notes and press M.
   Press ? for the other keys. M, N, / and ? do nothing while the outline has the focus, as it does
   once a heading has been clicked. "Move to…" still works then.
3. **Accept** the homes that are suggested for the rest, singly or together. The words that led to
   each are highlighted. When two subheadings are too close to call, their parent is suggested, with
   both of them beside it. A close call between top headings just offers the candidates. A note that
   has only a parent's name is suggested for the parent, unless a subheading's name or notes are like
   it too. Then it may be suggested for the subheading, even strongly.
4. **Look at Ideas** for headings that could be split, and themes that run across branches.
5. **Print, copy or download the report.** It quotes starred notes first, and then typical ones, and
   leaves out those with a phone number or an email address.

The ⋮ menu saves and opens copies, starts the next month, and forgets the last. Undo goes back 100
steps, until a reload or a change in another tab.

## Last month

**Closing a month.** "Start the next month" keeps the headings and themes, and keeps the sorted notes,
without their stars, as last month. Unsorted notes are dropped. Only one month is kept, and if nothing
is sorted, the one that's there stays as it is.
- The dialog gives both numbers, and warns if an older month will go. If another tab makes that untrue
  while it's open, it asks again. So does "Forget last month".
- Last month survives a reload, reaches other tabs and travels in a copy. "Start over" erases it, and
  opening a copy replaces it. Work that was saved without one opens without one.
- It counts as work even with no headings or notes left, so the first screen doesn't come back.

**It teaches** its headings just as placed notes do, and adds to the words that they show. A heading
says so beneath those words if its branch has any of last month's notes. Last month plays no part in
splits, proposed themes, the question about repeats or "Download the notes".

**It follows the headings.** Its notes stay with a heading that's renamed or moved, and go to the parent
of one that's removed.
- Those directly under a removed top heading stop teaching, and are listed nowhere. They still count in
  last month's total and its themes. Only Undo puts them back under a heading.
- A heading's pane lists its branch's, folded away. They're ticked, dragged and moved like any note, to
  another heading or a new one, and can go together with this month's.
- They can't be starred, unsorted or deleted. So a selection that has one has no Delete, and can't go
  back to be sorted.

**The report compares** each heading's branch, as the outline stands now, and each followed theme.
- A heading that was made since the month closed says "new heading", until its branch has one of last
  month's notes. It goes by the heading and not its name, so one that's removed and made again is new.
- With "Compare with last month" unticked, the report is just what it would be with no last month. The
  box is ticked whenever it appears, and keeps its setting when one last month replaces another.

## Contact details

While "Keep contact details out" is ticked, the report quotes no note that has a phone number or an
email address, even a starred one. It quotes the heading's other notes, starred ones first, so a heading
may have fewer quotations, or none. Nothing is blacked out, and every note still counts.
- **A phone number** is ten or more digits, with at most three spaces, dashes, dots or round brackets
  between one digit and the next.
- **An email address** is an @ with a Latin letter or a digit directly on each side.
- Full-width forms count, and ー counts as a dash. So do ｰ, the minus sign and dashes such as – and —.
  A tab or a line break counts as a space, and é as a Latin letter. Invisible characters are passed over.
- **That's the whole test.** A long order number counts too, and **names and postal addresses aren't
  looked for.** Nor is a shorter phone number, or one that's broken up by anything else, such as / or ・.
- Your title, headings and themes aren't checked. The sorting screen, "Download the notes" and a saved
  copy have every note in full.
- Beside the box, ticked or not, is how many of this month's sorted notes have contact details, if any
  has. That isn't part of the report.
- The box is ticked at first, and for work or a copy that was saved before it was there. It's saved and
  undone like the report's other options, and keeps its setting when a month closes.

## Pasting

**Joined lines.** A cell with line breaks looks just like calls between two stray quotation marks. So if
reading spreadsheet rows would join lines, in any column, the form shows them and asks. Until it's told,
it adds nothing, and has no columns, count or question about repeats.
- "Keep these lines together" takes them for one row, and takes off the marks round the cell.
- "Every line is its own call" makes each line a row. The marks that would have joined lines stay as
  typed, with all that's between them.
- **One answer covers the whole paste.** If it has both real cells with line breaks and stray marks,
  paste those rows separately.
- The answer is forgotten when the text is altered, or the form is closed.

**Columns.** For spreadsheet rows, the form lists the columns with a sample of each, and starts at the
wordiest. It returns there if the chosen column has gone, after a change to the text or that answer.
- With "The first row is column titles" ticked, that row names the columns, makes no note, and doesn't
  count towards the wordiest. A column with a blank title keeps its number.
- A row that's blank in the chosen column makes no note, and the form says how many there are. One
  that's blank all the way across isn't a row, so it's neither counted nor taken for the titles.
- A long list of columns scrolls, so that Add and Cancel stay in view.
- The choices start afresh after adding, emptying the box, closing the form or a reload.

**Repeats.** Words can't tell a new call from a repeated paste. So if a pasted note has exactly the
text of one that's there, sorted or not, the form asks which it is, and adds nothing until it's told.
Identical notes within one paste are separate calls.
- "These are all new calls" adds every note.
- "I've pasted some of these before" leaves out, for each text, as many as are there already, taking
  the earliest in the paste. **That's only right if the paste has all the earlier calls with those
  words, and it brings back a note that was deleted.**
- The answer is forgotten when the text is altered, or the form is closed.
- If a tab finds, on Add, that another tab's changes alter what it would add, it adds nothing. It keeps
  the text, and shows the question or the new count.

## Other rules and limits

- **"Move to" lists first any heading whose whole name was typed,** at any depth, ignoring case and
  width. Next come those with the text in their name, and then those with it in their path.
- **A split is the person's own move,** so it may move notes that were placed by hand. It's shown note
  by note, only the ticked notes move, and they only go one level down in the same branch. Following a
  theme moves nothing.
- **Unsorted notes' words help to say which words are rare,** though their suggestions never affect
  another. With the other unsorted notes deleted, 7 of the samples' 94 would get a different answer.
- **Part of a word in a heading's name is at most a weak match,** if it's under half of that word or is
  a single kanji. A longer likeness may still mislead, as "came" does for Camera.
- **Two headings that come to stand side by side with one name stay separate.** Typing such a name is
  refused, but moving or removing a heading can bring two together.
- **Typing a theme that you already follow,** or what the page takes for it, keeps the old one and says
  so. Work that was saved with two such themes keeps both.
- **A + or % directly after a theme's word** has to be directly after it in the note too, full-width or
  not. A theme without the sign counts notes with it or without. Other signs aren't told apart, so
  "2.1" counts "2/1", "£80" counts "80", and "C++" is taken for "C+".
- **A theme ignores regular plurals, and -ing, -ed, -er and -e.** So "charger" also counts "charging",
  and "use" counts "used", though not "us". Irregular forms may be missed: "die" misses "dying", "drop"
  misses "dropped" and "TV" misses "TVs". A phrase that's cut by a line break is missed too.
- **An earlier version of the page may quote contact details, and drop last month** when it saves, so
  reload any tab that has one.
- **Tabs have no lock.** If two save within about 5 ms, one change can be lost. The page only saves
  when a person acts, so one person is unlikely to meet that.

## Known limits

The reviews found these, and they stay as they are. REVIEWS.md has examples.
- **Suggestions** pass over filler words, even ones that are the subject. "Can't make calls" has no match
  for the heading Calls, and "Won't turn off" is strong for "Won't turn on".
- **Ideas** never proposes a theme that's in over a third of the sorted notes, and a very mixed heading
  may get no split.
- **A theme** misses a word that a hyphen joins to another, as "USB" misses "USB-C". "Wi-Fi" misses
  spellings with ー or a minus sign. It can count too much as well: "X200" counts "X200S", "car" counts
  "care", and コード counts パスコード.
- **Cancel keeps a paste,** so pasting again adds to it, with no question about the repeats.
- **A ticked note that's out of sight** still moves with the rest of the selection.
- **Two quotations** can be one remark in different spellings, such as "Won't charge" and "won't charge".
- **Some contact details are still quoted,** such as 090。0000。1234, 555-0104 and jo_@example.com. And a
  date with a time, such as 2027-01-04 09:15, is taken for a phone number.
- **Closing a month** erases the report's title.
- **"Start over"** erases what another tab added while its dialog was open. Undo brings that back.

## The rules

The claims are in site/src/rules and site/src/app.stet, and `stet prove --thorough` proves them. They
cover the code that works out each answer, and don't say that it can't stop with an error.

**For every rule, the page itself is only tested:** that each control passes on the right notes, heading
or option, and that the screen, the printout, the clipboard and the downloads show the answer unaltered.

**Each note is counted once under every heading above it.**
- Proved: a heading's count is the number of notes at or below it. That equals its own notes plus its
  children's counts, and the top headings and the unsorted notes add up to all the notes. No heading
  is inside itself, and no note is under a heading that has gone.
- Proved: the report has just one line for each heading, or for each top heading if subheadings are
  off. "Under no subheading" is the number of notes directly under the heading, and the "sorted"
  total is the number under any.
- Proved: a theme counts each sorted note that's found to have its phrase once, in that note's top
  branch, and no unsorted note. Finding the phrase, such as which endings and signs are ignored,
  is only tested.
- Only tested: the lines' order, numbering and shares, and the wording of the summary and the themes.
  Shares are of the sorted notes, and are rounded, so they may not add up to 100%.

**Suggestions never move a note placed by hand.**
- Proved: only unsorted notes get a suggestion. Accepting suggestions, even ones that are out of date,
  leaves every placed note as it was. A note whose suggestion was accepted counts as placed from then on.
- Proved: a placed note keeps its heading unless it's moved by hand, split off or deleted, or its
  heading is removed. Each of those touches no other note. A split moves only the chosen notes of that
  heading, to a new child of it. A heading keeps its parent unless it's moved, or that parent is
  removed. Last month's notes keep their headings too, unless they're moved by hand or the heading is
  removed.
- Checked by the compiler: a suggestion's button can't move, split off or delete a placed note, move or
  remove a heading, undo, or open other work. Nothing stops new code from making that button start the
  next month or forget the last, or from building another outline and saving that.
- Proved: a note or heading that's new, or comes from a copy, never gets the id of an earlier one. So a
  dialog or a tab that's out of date can't mistake one for the other. That no save frees an id, or gives
  a note's id to other words, is checked on every call. The ids do start again if the browser's storage
  is erased or unreadable.
- Only tested: what Undo brings back, and that a change keeps what other tabs have saved. "Start over"
  and opening a copy replace everything, even what another tab added while their dialog was open.

**Unaccepted suggestions never influence later ones.**
- Proved: a heading learns only from headings' names and the notes placed directly under it, last month
  or this. Each note's suggestion is worked out by itself, from what all the headings have learned and
  from how rare each character sequence is. The saved work has no place for a suggestion.
- Only tested: which names a heading learns, and how rarity is worked out. It comes from the text of all
  this month's notes, sorted or not, and last month's that are under a heading. So pasting more notes
  can alter a suggestion, though no suggestion can.

**Every quotation in the report is the exact text of a note in that branch.**
- Proved: each heading quotes only notes in its branch, exactly, and no change to the outline rewrites
  a note.
- Proved: a heading only has fewer quotations than you asked for if it has run out of different notes
  to quote. It passes over those that belong to a subheading that's shown, and any that are kept out
  for their contact details.
- Proved: the report's text has every line in order, with its quotations beneath it, byte for byte.
- Only tested: which notes are chosen, and that a note is what was pasted. Pasting drops the space
  around a note, makes its line endings all alike, and takes off the marks that a spreadsheet puts round
  a cell with a line break, a tab or a quotation mark.
- "Download the notes" isn't the report, and alters a note that a spreadsheet could run as a formula or
  read as a number.

**While "Keep contact details out" is ticked, no quotation shows a phone number or an email address.**
- Proved: a note is taken to have contact details just when it has one of the two shapes under "Contact
  details", and no such note is then quoted. The number beside the box counts this month's sorted notes
  that have them.
- Only tested: which characters count as a digit, a space, a dash, a dot, a bracket, a Latin letter or
  an @, including the full-width forms, and which are passed over. The proof takes those as given.

**That box alters no count, share, comparison, suggestion or order of headings.**
- Proved: ticked or not, the report has the same lines in the same order, with the same numbers, titles
  and counts. Only their quotations can differ.
- Only tested: the shares, the comparison and the themes, that a line keeps its quotations if none of
  them has contact details, and that unticked it quotes what it did before there was a box. The code
  for suggestions isn't given the report's options.

**A pasted note is never left out as a repeat unless you say so, and never more than you already have.**
- Proved: an answer is needed just when a pasted note has the text of one that's there. Without "I've
  pasted some of these before", nothing is left out. With it, each note that's there leaves out one
  pasted note with the same text, earliest first. The rest are added in order, unsorted.
- Checked by the compiler: only that code and the samples can add a note to an outline.
- Only tested: the number that the form says are left out, and that an answer isn't kept for another
  paste.

**Spreadsheet lines are never joined into one row unless you say so.**
- Proved: without "Keep these lines together", no cell of any column has a line break in it. While lines
  that were found to be joined await an answer, there are no columns to take notes from.
- Only tested: finding those lines, that each line is then a row with its marks as typed, and when the
  answer is forgotten.

**A spreadsheet's notes come from the column that's chosen.**
- Proved: a column's number of notes and its number of blank cells add up to its number of cells.
- Only tested: cutting the text into rows and cells, that each note is its cell's text, the titles, and
  which column is the wordiest. So it isn't proved that every row you paste is accounted for.

**Pasting never moves, rewrites or removes a note that's there.**
- Proved: adding a paste leaves each note that's there, and every heading, as it was.

**A suggestion stops at a parent when its children are too close to call.**
- Proved, at every level: it only goes into a branch that scores over a third more than each of its
  siblings. It does go into such a branch, unless that's a faint match or the parent itself scores at
  least as well. At a close call, it offers just the children that no sibling leads by over a third,
  and it's never classed as strong.
- Only tested: the scores themselves, including what a parent's name adds to them, how low a score is
  faint, and that a small part of a name's word is never a strong match.

**Last month never alters this month's counts, shares, order or quotations.**
- Checked by the compiler: the code for the report's lines and text, themes, splits and "Download the
  notes" can't read last month's notes from the outline. The text is given last month's figures
  separately, or none.
- Proved: moving or forgetting last month's notes leaves this month's, and the headings, as they were.
- Only tested: that quotations and splits are weighed by this month's words alone, and that no figure
  of last month's shows with "Compare with last month" unticked.

**Each of last month's notes is counted once in last month's figure for every heading above it.**
- Proved: a heading's figure is the number of last month's notes at or below it. That equals its own
  plus its children's, and the top headings and those under no heading add up to the total. A figure is
  only left out for a heading that's new and has none. A theme's is the number found to have its phrase.
- Proved: no sorting or rearranging changes last month's total or its words. The size and direction of
  a rise or fall are right for the two figures that it's given.
- Only tested: the wording, and that each figure is put beside the right heading or theme. A slow model
  checks the text after random runs of sorting, rearranging, closing and copying.

**A note that was unsorted when its month closed teaches nothing.**
- Proved: closing leaves no notes in this month, and last month is then just the sorted ones, with their
  words and headings. If none was sorted, last month is as it was. So nothing is left of an unsorted
  note, outside Undo.
- Only tested: the dialog's wording, that the page's suggestions and learned words are the same as if
  last month's notes were still placed, and when a heading says that its words include last month.

**Following or dropping a theme leaves every other followed theme in the report.**
- Proved: following adds the phrase at the end, unless it's taken for a theme that's there, and then
  nothing changes. Dropping removes only the theme with exactly that spelling.
- Only tested: which phrases are taken for the same theme, the message, and that the report lists every
  followed theme.

**A plain -ing or -ed on a theme's word doesn't alter its count.**
- Only tested, on generated words and a list of real ones. Where two words would share a form, it goes
  to one of them, so "used" isn't a form of "us", nor "feed" of "fee". Words of two letters only take
  an ending if they're on a short list, which has "go", "do" and "be".

**Typing a heading's whole name in "Move to" puts it first.**
- Proved: the search's answer begins with all the headings of that name, in the outline's order.
- Only tested: which differences of case and width are ignored, and the rest of the list.

**A saved copy brings back all the work.**
- Proved: once a copy's file has been read, bringing it in keeps every note's text, in order, in both
  months, and which headings are new.
- Only tested: writing and reading the file, the headings, each note's heading and star, the followed
  themes, the title and the report's options.

Everything else is only tested, including dragging, double clicks, saving, and whether the suggestions,
splits and themes are any good. On each sample, at least three quarters of the unsorted notes get the
answer that was written for them. But the samples are made up, and the thresholds were chosen with
them, so expect less of real notes. The page compares spellings, and knows no synonyms. Its lists of
filler words, and the names that it offers, are made for English and Japanese. With 1,100 notes, a
drop took about a tenth of a second here.

## The code

| Folder | What's in it |
|-|-|
| site/src/rules | Plain functions and their claims. Begin with outline.stet, and then suggest.stet |
| site/src/state | The page's vars, and what its handlers do |
| site/src/views | The markup, with each view's styles beside it |
| site/src/samples | The two sample months |

The page tests are in site/src, and `stet test` needs Chromium for them.

It uses Stet's look, tree, panes, undo, dialogs, toasts, tabs, menus, tooltips, shortcuts, combobox,
file button and icons. Notes are dragged with extra/sortable's `dragging` helper and not its lists,
since they're dropped on a tree's rows, several at a time, and have no order. The report doesn't use
extra/data_table, since it's a nested document with quotations, and has nothing to sort or filter.
