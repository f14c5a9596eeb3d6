# Reviews

## 2027-01-08, of c7ded67

Two small bugs. No wrong total was found for birds that are named as the checklist names them.

### Bugs

**1. An open correction vanishes, with its typing, if another tab removes the party.**

- Input: open the example in two tabs. In the first, edit the Ridge party's Dark-eyed Junco (Oregon), and type a description under "What was seen". In the second, remove the Ridge party. Go back to the first.
- Right: the dialog stays, with her words, and says why they can't be saved. README.md says that an edit isn't saved if another tab has changed the party or sighting, "and the dialog says so". It does just that if the other tab removes only the sighting.
- Seen: the dialog is gone, the list shows the Marsh party, and there's no message. The description is lost, and Undo in the second tab doesn't bring it back. The same happens if the second tab starts a blank count, or if it moves the junco to the Marsh party before removing the Ridge party, when the sighting is still in the count.

**2. The plural of a subspecies' checklist name becomes a second bird.**

- Input: in the example, add 22 "Dark-eyed Juncos (Slate-colored)" for the Village party, with no time. The list offers only to write it in. Tick "It's the bird's full name", and choose "A subspecies of Dark-eyed Junco".
- Right: it's the checklist's Dark-eyed Junco (Slate-colored), since README.md says that "Case, punctuation and plurals don't make a name different". Without the "s", it's an ordinary sighting and gets a card with the Ridge party's 22.
- Seen: it's a separate bird, rare and unconfirmed. It gets no card, and can't be joined to the Ridge party's 22 by hand, so that flock counts twice. "Dark-eyed Juncos (Oregon)" likewise gets a line of its own in the return, and is handed back if it's pasted. The write-ins "Fox Sparrow (Red)" and "Fox Sparrows (Red)", each a species of sparrow, add two species with no question.

### For the owner to decide

Each was seen, and may be deliberate.

- **A move can part a shared flock with no warning** (README.md's open question). Move the Ridge party's 85 Canada Geese to the Marsh party, and 1,506 birds become 1,591. The message only says "Moved". Moving them back leaves 1,591, with a card to answer again.
- **Removing a party can take more than the question said.** While "Its 8 sightings will be removed too" is open, move the Snowy Owl to the Ridge party in another tab. "Remove" then takes 9, with the described owl. Undo brings them back.
- **A description stays when the bird is corrected.** Make the Snowy Owl a King Eider, and the eider is "Described" by the owl's words. Any words count, so "no idea" confirms a rarity too.
- **A pasted "05:50" can become the evening.** For a party that was out from 6 AM to 6 PM, "1 great horned owl 05:50" is read as 5:50 PM, despite its 0. README.md doesn't give this rule.
- **Some notes are read as another bird or number.** Pasted, "200 snow" is 200 Snowy Owls, "mallard 1030" is 1,030 Mallards, and "2 salt marsh sparrow" is 2 unidentified sparrows. Each reading is shown first. "200 snows" is handed back if it's pasted, but the form adds it as 200 Snowy Owls.
- **A spelling can add a species.** The write-ins "Ross's Goose" and "Ross' Goose" are two, though the list offers the first while the second is typed.
- **A high number that's entered in parts asks for nothing.** Three lines of 150 American Robins for one party are all ordinary, while the example's 420 need a description.
- **The groups are wide.** An unidentified sparrow adds no species beside a Dark-eyed Junco, and nor does an unidentified thrush beside an American Robin.

### What was tried

All of it was on the built page, in Chromium.

- About 1,000 random moves, answers, splits, removals and Undos, on 36 counts with mixed flocks, subspecies, and times and numbers at the limits. After each, the species, the birds, the rate and the numbers of cards and marks matched a separately written model. The figures on the buttons and the CSV file's totals were right too.
- Moving: the place that shows as each party is chosen, the keyboard, a half-typed time, a double click, and the only row on a list's second page.
- Typing: odd numbers, breaks and dates, about 40 odd pasted lines, and formulas, quotes and line breaks in the CSV file.
- Saving: a file saved and opened again, one cut short, one with a byte order mark, two tabs, and full storage, which shows a notice.
- The print styles in dark mode, two far time zones, and counts of up to 2,000 sightings, where no step took 2 seconds.

## 2027-01-08, second review, of 011d5ee

It looked where the review above didn't, and found one small bug. The code hasn't changed since, so the two bugs above are still open.

### Bug

**Undo can't bring back a description that was overwritten, if writing it was the change before.**

- Input: in the example's Evidence step, type "Black hood" for the Dark-eyed Junco (Oregon). Go to the Return step, where it's "Described". Come back to Evidence, and by mistake select its words and replace them with "In tens", which was meant for the Robins. Click Undo.
- Right: "Black hood" is back. It was finished, saved and in the return, and README.md says that "Each change is saved in the browser, and the last 100 can be undone". One Undo for a run of keystrokes is fair, but these were two visits to the step.
- Seen: the box is empty, and Undo is disabled. Redo gives "In tens", so neither button reaches "Black hood". If she only deletes the words, Undo and Redo both leave the box empty, and the junco is unconfirmed again.

### For the owner to decide

Each was seen, and may be deliberate.

- **Correcting a write-in's spelling can make its subspecies a second species.** In the example, write in "Fox Sparow" as a species of sparrow, and "Red Fox Sparrow" as its subspecies: 21 species. Correct the first to "Fox Sparrow", and there are 22, with no warning. The subspecies still "Counts as Fox Sparow", which no sighting is named any more. README.md says that another name corrects one sighting alone, but also that a written-in species takes its subspecies with it.
- **A write-in's case or plural can't be corrected once two sightings have it.** Give two parties "smews", edit one to "Smew", and save. The dialog closes as if it had worked, and the return still says "smews".
- **Escape throws away an edit without asking.** Type a description in "Edit sighting" and press Escape, and it's gone. That's also the key that closes the list of birds, so one press too many does it.
- **The question before replacing a count promises too much.** It says that "Undo can bring it back until you close or reload this page". After "Replace", one letter typed as the area leader in another tab ends that, and neither tab can bring the count back. Only README.md gives this limit.
- **Enter turns a vague name into one species.** "eider" becomes King Eider and "wigeon" Eurasian Wigeon, which are both rare, and "merganser" becomes Hooded Merganser. The list's first bird is taken, and its name does show in the field.
- **More pasted lines are read as something else.** "great horned owl at 6" is 6 owls, "home at 12" is 12 Hooded Mergansers, and a party's total, "212 birds", is 212 more unidentified birds. For the Marsh party, which finished at 12:45 PM, "1:05 200 dunlin" is at 1:05 AM, with no warning about hours. Each reading is shown first.
- **A no-break space makes a good line unreadable.** "3 mallard" is handed back if its space is one, and so is "3 mallard 8:40 AM" with a narrow one before "AM". Nothing shows why.

### What was tried

All of it was on the released page, in Chromium, with real key and mouse events for most of it.

- Write-ins: 30 files whose names had to be mended, and then 92 random choices of a kind, some with Undo and Redo. Every sighting was kept, the species matched a separately written model, and the dialog said rightly how many would change. The one oddity needs a file edited by hand: a subspecies of a write-in named "HERG" goes to the Herring Gull.
- Saving: a browser killed just after three entries, which came back; a saved count that can't be read; several changes with storage full, which "Save to a file" still had; the same file opened twice; and 12 files edited by hand, with repeated pairs and stops, no route or huge ids. None broke the page.
- Two tabs typing one description in turn, with one of them frozen for a while.
- Doing things twice: double clicks on Remove, "One flock", "Save party" and Undo, and Enter held on Remove.
- Typing: dates key by key, the middle of a description, an input method, control characters, 46 more pasted lines, and numbers in six other locales. A route was picked by keyboard and reordered by dragging.
- The return: sorting its columns, on a phone, and printed to a PDF with 166 lines, of which some pages were looked at.
- Time for each keystroke in a description: about 0.1 seconds with 600 sightings, even with 240 write-ins, and 0.5 with 1,400 sightings and 25,000 cards.
